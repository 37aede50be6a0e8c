// Writes a length of time in the same way on the page and in the server's refusals.

// This is exact to the second, since a limit can be met or missed by one.
pub fn length_text(seconds: Int) -> Text {
  parts = [(seconds / 3_600, "h"), (seconds / 60 % 60, "m"), (seconds % 60, "s")]
  shown = parts.filter(((count, _)) => count > 0).map(((count, unit)) => "{count}{unit}")
  if shown.is_empty() { "0s" } else { shown.join(" ") }
}

expect length_text(0) == "0s"
expect length_text(59) == "59s"
expect length_text(120) == "2m"
expect length_text(3_725) == "1h 2m 5s"

pub fn limit_text(shouting_limit: Int) -> Text {
  if shouting_limit == 0 {
    "Doesn't shout"
  } else {
    "Shouts up to {length_text(shouting_limit)} a session"
  }
}
