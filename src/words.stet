// Phrases that the inventory, the report and the changes share.
import printf
import time
import ./picture { Picture, Source }
import ./totals { Totals }

// Such as "5m" or "3d", rounded down.
pub fn rough(length: Duration) -> Text {
  if length < 1m {
    "{length / 1s}s"
  } else if length < 1h {
    "{length / 1m}m"
  } else if length < 48h {
    "{length / 1h}h"
  } else {
    "{length / 24h}d"
  }
}

pub fn age(moment: Moment, now: Moment) -> Text {
  if moment > now { "{rough(moment - now)} ahead" } else { "{rough(now - moment)} ago" }
}

// Such as "ann, 3h ago".
pub fn credit(picture: Picture, source: Source, now: Moment) -> Text {
  "{picture.name_of(source)}, {age(source.span.began, now)}"
}

// What's said of a missing folder that may be this one.
pub fn guess(picture: Picture, folder: Size) -> Text {
  "may now be {picture.path_of(folder) else panic("a folder that refused someone has a row")}"
}

pub fn timestamp(moment: Moment) -> Text { time.format(moment.round_down(1s)).replace(".000", "") }

pub fn exact_size(bytes: i128) -> Text {
  (Int.of(bytes) else return "{bytes} bytes").with_noun("byte", "bytes")
}

pub fn size(bytes: i128) -> Text {
  count = exact_size(bytes)
  exact = Int.of(bytes) else return count
  if exact < 1000 { count } else { "{printf.format_size(exact, :decimal)} ({count})" }
}

pub fn counts(sums: Totals) -> Text {
  "{sums.folders.with_noun("folder")}, {sums.files.with_noun("file")}, {size(sums.bytes)}"
}

// Other people chose the names, and one mustn't be able to forge a line or control the terminal.
pub fn page(lines: [Text]) -> Text {
  lines.map(line => "{printf.replace_control_chars(line)}\n").join("")
}

pub fn section(title: Str, lines: [Text]) -> Text {
  "{title}\n" + page(if lines.is_empty() { ["  none"] } else { lines.map(line => "  {line}") })
}

expect [59s, 60s, 47h, 48h].map(length => rough(length)) == ["59s", "1m", "47h", "2d"]
expect age(Moment.epoch() + 90s, Moment.epoch()) == "1m ahead"
expect size(1500) == "1.5 kB (1,500 bytes)"
expect timestamp(Moment.from_ms(1500)) == "1970-01-01T00:00:01Z"
