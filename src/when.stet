// A time as it's given on the command line: an age such as 24h, or a time as the report prints it.
import time

pub type When = ago(Duration) | at(Moment)

pub When is Shown {
  fn text(self) -> Text {
    match self {
      :ago(age) => "{age}"
      :at(moment) => "{moment}"
    }
  }
}

pub When is FromText {
  misfit = "must be an age such as 24h, or a time such as 2027-01-09T06:00:00Z"

  fn read(text: Str) -> When? { parse(text) }
}

fn parse(text: Str) -> When? {
  if time.parse(text) is some(moment) { return :at(moment) }
  age = try time.parse_duration(text)
  if age < 0s { none } else { :ago(age) }
}

pub fn When.moment(self, now: Moment) -> Moment {
  match self {
    :ago(age) => now - age
    :at(moment) => moment
  }
}

expect parse("90m")?.moment(Moment.epoch() + 2h) == Moment.epoch() + 30m
expect parse("1970-01-01T00:00:07Z")?.moment(Moment.epoch() + 2h) == Moment.epoch() + 7s
expect ["", "24", "-1h", "yesterday", "2027-02-30T00:00:00Z"].all(text => parse(text) is none)
