// Writes the messages that the whole program is tested on.
pub const separator = "From clerk@court.example Mon Mar  2 09:00:00 2026\n"
pub const january = "2026-01-01"
pub const march = "2026-03-01"

pub fn order(number: Int, days: Int, effective: Str = january, case_number: Str = "CR-7") -> Text {
  "Case: {case_number}\nOrder: {number}\nEffective: {effective}\nTerm: {days} days\n"
}

pub fn immediate(number: Int, days: Int, case_number: Str = "CR-7") -> Text {
  order(number, days, "immediately", case_number)
}

pub fn email(body: Str, subject: Str = "Sentencing order", date: Str? = none) -> Text {
  date_header = if date is some(sent) { "Date: {sent}\n" } else { "" }
  "{separator}Subject: {subject}\n{date_header}\n{body}\n"
}

// `day` is a day of 2026, such as "Mon, 02 Mar".
pub fn sent_on(day: Str, body: Str, subject: Str = "Sentencing order") -> Text {
  email(body, subject, date: "{day} 2026 09:00:00 -0500")
}

// Returns a message that holds an order, which may have more lines.
pub fn sentenced(
  case_number: Str,
  number: Int,
  days: Int,
  lines: Str = "",
  effective: Str = january,
) -> Text {
  email("{order(number, days, effective, case_number)}{lines}\n")
}

// Returns a message whose plain text is followed by one more MIME part.
pub fn email_with_part(body: Str, part: Str, subject: Str = "Sentencing order") -> Text {
  "{separator}Subject: {subject}\nContent-Type: multipart/mixed; boundary=b\n\n"
    + "--b\nContent-Type: text/plain\n\n{body}--b\n{part}\n--b--\n\n"
}
