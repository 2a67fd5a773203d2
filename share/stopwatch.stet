// Lengths of time, written as a stopwatch shows them.

// As in 1:02:03. The hours run past 24, since a relay can.
pub fn full(seconds: Int) -> Text {
  (sign, length) = (if seconds < 0 { "-" } else { "" }, seconds.abs())
  "{sign}{length / 3600}:{(length / 60 % 60).zero_pad(2)}:{(length % 60).zero_pad(2)}"
}

// The same, without the hours if there are none.
pub fn short(seconds: Int) -> Text {
  if 0 <= seconds < 3600 { "{seconds / 60}:{(seconds % 60).zero_pad(2)}" } else { full(seconds) }
}

expect full(0) == "0:00:00" and full(3723) == "1:02:03" and full(93_600) == "26:00:00"
expect full(-61) == "-0:01:01"
expect short(5) == "0:05" and short(3599) == "59:59" and short(3600) == "1:00:00"
