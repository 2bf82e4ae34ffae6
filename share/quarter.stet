// The quarter of a year that a list reports on.
import time

pub data Quarter { year: Int, number: Int } where 2000 <= year <= 9999 and 1 <= number <= 4

pub Quarter is Ordered

pub Quarter is Shown {
  fn text(self) -> Text { "{@year}-Q{@number}" }
}

pub Quarter is FromText {
  fn read(text: Str) -> Quarter? {
    (year, number) = text.cut_text("-Q")
    quarter_of(try year.to_int(), try number?.to_int())
  }
}

fn quarter_of(year: Int, number: Int) -> Quarter? {
  if 2000 <= year <= 9999 and 1 <= number <= 4 { Quarter { year, number } } else { none }
}

// The labs are all over the world, so quarters go by UTC.
pub fn containing(moment: Moment) -> Quarter {
  date = time.date(moment)
  quarter_of(date.year, (date.month + 2) / 3) else panic("the clock is set to before 2000")
}

pub fn Quarter.previous(self) -> Quarter? {
  if @number == 1 { quarter_of(@year - 1, 4) } else { quarter_of(@year, @number - 1) }
}

pub fn Quarter.label(self) -> Text { "Q{@number} {@year}" }

test "a quarter runs to the last moment of its third month" {
  for (moment, expected) in [
    ("2027-01-01T00:00:00Z", "2027-Q1"),
    ("2027-03-31T23:59:59Z", "2027-Q1"),
    ("2027-04-01T00:00:00Z", "2027-Q2"),
    ("2027-12-31T23:59:59Z", "2027-Q4"),
  ] {
    expect containing(time.parse(moment) else panic("that's a time")) == Quarter.read(expected)
  }
}

expect Quarter.read("2027-Q1")?.previous()?.label() == "Q4 2026"
expect Quarter.read(each("2027-Q5", "2027", "1999-Q4", "")) is none
