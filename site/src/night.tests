import ./samples { plain }

// The plain design uses 30 tonnes a minute.
fn outlook_with(hot_tank: Int) -> Text {
  outlook(Design { ..plain, hot_tank }).replace("From sunset at 19:00, the hot tank ", "")
}

test outlook_with {
  0      => "keeps the town lit until 19:00."
  8999   => "keeps the town lit until 23:59."
  11_910 => "keeps the town lit until 01:37."
  11_939 => "keeps the town lit until 01:37."
  21_600 => "keeps the town lit until 07:00."
  21_629 => "keeps the town lit until 07:00."
  21_630 => "lasts past sunrise at 07:00."
}

test "the clock shows every minute from sunset to sunrise" {
  var times = List<Text>()
  for hour in "19 20 21 22 23 00 01 02 03 04 05 06".words() {
    for tens in 0..6 {
      for ones in 0..10 { times.push("{hour}:{tens}{ones}") }
    }
  }

  times.push("07:00")
  expect List.filled_by(length + 1, minute => clock(minute)) == times
}
