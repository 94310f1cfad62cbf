// Times of day as a manager writes them. The hours go on past midnight, so 24:30 follows 23:30.
pub module

import ./records { Minute, Span }

pub data ClockTime { minute: Minute }

pub ClockTime is Shown {
  fn text(self) -> Text { "{(@minute / 60).zero_pad(2)}:{(@minute % 60).zero_pad(2)}" }
}

pub ClockTime is FromText {
  misfit = "must be a time from 00:00 to 48:00"

  fn read(text: Str) -> ClockTime? {
    (hour_digits, some(minute_digits)) = text.cut(':') else return none
    if hour_digits.size > 2 or minute_digits.size != 2 { return none }
    hours = Int(try hour_digits.parse_digits(10))
    minutes = Int(try minute_digits.parse_digits(10))
    if minutes >= 60 { return none }
    ClockTime { minute: try Minute.of(hours * 60 + minutes) }
  }
}

pub fn span_text(span: Span) -> Text {
  "{ClockTime { minute: span.from }}-{ClockTime { minute: span.to }}"
}

test "every time reads back" {
  for minute in 0..=48 * 60 {
    expect ClockTime.read("{ClockTime { minute }}") == ClockTime { minute }
  }
}

expect ClockTime.read("9:05") == ClockTime { minute: 545 }
expect span_text(Span { from: 545, to: 1470 }) == "09:05-24:30"

test "anything else is refused" {
  expect ClockTime.read(
    each("", "12", ":30", "12:5", "12:60", "48:01", "-1:00", "12:00:00", "100:00")
  ) is none
}
