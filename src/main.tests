// These tests run the real main on a simulated machine.
import server/scenarios { CommandResult, run_command, start_command }
import ./reports/emails { email, march, order, sentenced, separator }

const sample: [u8] = embed "../sample/orders.mbox"
const sample_report: Str = embed "../sample/report.txt"

fn with_tool(scene: fn()) {
  scenarios.run(main, autostart: false, files: [("in", sample)], scene)
}

test "the sample mailbox gives the sample report, from a file or standard input" with scenarios {
  with_tool(() => {
    expected = CommandResult { exit_code: 1, stdout: sample_report }
    expect run_command("in") == expected
    expect run_command("-", input: sample) == expected
  })
}

test "a mailbox with nothing to review exits with 0" with scenarios {
  with_tool(() => {
    expect run_command("-")
      == CommandResult { stdout: "0 messages: 0 applied, 0 superseded, 0 unreadable\n" }
    mended = sample.replace("six months", "182 days")
    expect run_command("-", input: mended).exit_code == 0
  })
}

test "a mailbox that can't be read gives no report" with scenarios {
  with_tool(() => {
    expect run_command("x")
      == CommandResult { exit_code: 2, stderr: "replay-orders: \"x\": no such file or folder\n" }
    expect run_command("-", input: "Case: 1\n")
      == CommandResult { exit_code: 2, stderr: "replay-orders: this isn't an mbox file\n" }
    expect run_command("").exit_code == 2
  })
}

test "a report that's lost exits with 3" with scenarios {
  with_tool(() => {
    process = start_command("in")
    process.close_output()
    expect process.wait_for_exit(1m) == 3
  })
}

// Runs the tool on the mailbox as a file, and then as standard input.
pub fn expect_report(mailbox: Str, exit_code: u8, stdout: Str) {
  scenarios.run(main, autostart: false, files: [("in", mailbox.bytes)], () => {
    expected = CommandResult { exit_code, stdout: "{stdout}\n" }
    expect run_command("in") == expected
    expect run_command("-", input: mailbox) == expected
  })
}

test "an export may begin with a byte order mark" with scenarios {
  expect_report("\u{feff}{email(order(1, 365))}", 0, """
    SENTENCES

    Case CR-7: 365 days, from 2026-01-01 to 2027-01-01
      Start       End         Days  Effective   Order
      2026-01-01  2027-01-01   365  2026-01-01  1 (message 1)

    1 message: 1 applied, 0 superseded, 0 unreadable
    """)
}

test "encoded, two-part and flowed messages are read from an export with CR LF" with scenarios {
  mailbox = "{separator}Subject: =?utf-8?Q?State_v._Pe=C3=B1a?=\n"
    + "Date: Mon, 02 Mar 2026 09:00:00 -0500\nContent-Transfer-Encoding: base64\n\n"
    + "Q2FzZTogQ1ItNwpPcmRlcjogMQpFZmZlY3RpdmU6IDIwMjYtMDMtMDEKVGVybTogMzY1IGRheXMK\n\n"
    + "{separator}Subject: Sentencing order\nDate: Tue, 10 Mar 2026 09:00:00 -0500\n"
    + "Content-Type: multipart/alternative; boundary=b\n\n"
    + "--b\nContent-Type: text/plain\nContent-Transfer-Encoding: quoted-printable\n\n"
    + order(2, 90, "2026-03-10").replace("90", "9=\n0")
    + "--b\nContent-Type: text/html\n\n<p>Term: 9</p>\n--b--\n\n"
    + "{separator}Subject: Sentencing order\nDate: Mon, 06 Apr 2026 09:00:00 -0500\n"
    + "Content-Type: text/plain; format=flowed\n\n{order(3, 180, "2026-02-15")}Supersedes: \n1\n\n"
  expect_report(mailbox.replace("\n", "\r\n"), 0, """
    SENTENCES

    Case CR-7: 270 days, from 2026-02-15 to 2026-11-12
      Start       End         Days  Effective   Order
      2026-02-15  2026-08-14   180  2026-02-15  3 (message 3, sent 2026-04-06)
      2026-08-14  2026-11-12    90  2026-03-10  2 (message 2, sent 2026-03-10)

    SUPERSEDED

    Message 1, sent 2026-03-02: State v. Peña
      case CR-7, order 1 (365 days, effective 2026-03-01) was voided by order 3

    3 messages: 2 applied, 1 superseded, 0 unreadable
    """)
}

test "\"From root\" begins a message, and a quoted \"From\" line is read as text" with scenarios {
  mailbox = sentenced("CR-7", 1, 30, effective: march)
    + "From root\nTo: clerk@court.example\n\n{order(1, 30, march)}\n"
    + sentenced("CR-7", 2, 10, "\n>From today, this supersedes order 1.", march)
  expect_report(mailbox, 1, """
    SENTENCES

    Case CR-7: 30 days, from 2026-03-01 to 2026-03-31
      CHECK: message 3 is about this case, but is unreadable
      Start       End         Days  Effective   Order
      2026-03-01  2026-03-31    30  2026-03-01  1 (message 1)

    SUPERSEDED

    Message 2: (no subject)
      case CR-7, order 1 (30 days, effective 2026-03-01) is a copy of message 1

    UNREADABLE

    Message 3: Sentencing order
      it speaks of superseding, but no "Supersedes:" line names an order

    3 messages: 1 applied, 1 superseded, 1 unreadable
    """)
}

test "a file that holds a bare order isn't taken for a mailbox" with scenarios {
  scenarios.run(main, autostart: false, files: [("orders.txt", order(1, 365).bytes)], () => {
    expect run_command("orders.txt")
      == CommandResult { exit_code: 2, stderr: "replay-orders: this isn't an mbox file\n" }
  })
}
