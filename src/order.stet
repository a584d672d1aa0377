// What a sentencing order says. Nothing here depends on how or when it arrived, though one that
// says "immediately" is effective on the day that it was first sent.
import ./calendar { Day }

// Orders are replayed in the order of these fields: by case, then by effective date, and on the
// same date by number.
pub data Order {
  case_number: Text,
  effective: Day,
  number: Text,
  days: u32,
  supersedes: List<Text> = [],
  concurrent_with: List<Text> = [],
  credit: u32 = 0,  // days already served, which may be more than `days`
}

Order is Ordered

// An order's number only identifies it within its case.
pub data OrderId { case_number: Text, number: Text }

pub fn Order.id(self) -> OrderId {
  claim result.case_number == @case_number and result.number == @number

  OrderId { case_number: @case_number, number: @number }
}

// Returns what a number on one of this order's lines refers to.
pub fn Order.peer(self, number: Text) -> OrderId {
  claim result.case_number == @case_number and result.number == number

  OrderId { case_number: @case_number, number }
}

pub fn Order.days_to_serve(self) -> u32 {
  if @credit < @days { @days - @credit } else { 0 }
}
