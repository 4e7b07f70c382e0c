// A 100-second clock that starts at second 1000.
fn timer(stops: [(Second, Second)]) -> Timer {
  Timer { start: 1000, length: 100, stops: stops.map(((from, to)) => Span { from, to }) }
}

expect timer([]).finish() == 1100

test "seconds that several stops cover are credited once" {
  expect timer([(1020, 1040), (1010, 1030)]).finish() == 1130
  expect timer([(1010, 1040), (1020, 1030), (1010, 1040)]).finish() == 1130
  expect timer([(1010, 1020), (1020, 1030)]).finish() == 1120
}

test "a stop counts only while there is time to lose" {
  expect timer([(900, 1010)]).finish() == 1110
  expect timer([(1100, 1200)]).finish() == 1100
  expect timer([(1099, 1200)]).finish() == 1201
  expect timer([(1105, 1115), (1010, 1020)]).finish() == 1120
  expect timer([(1050, 1050), (1060, 1040)]).finish() == 1100
}

test "the time left stands still during a stop" {
  stopped = timer([(1010, 1030)])
  moments: List<Second> = [0, 1000, 1010, 1020, 1030, 1119, 1120, 5000]
  expect moments.map(now => stopped.seconds_left(now)) == [100, 100, 90, 90, 90, 1, 0, 0]
}

test "a refund is the seconds that were charged, whatever the spans" {
  stopped = timer([(1010, 1030)])
  expect stopped.refund(timer([(1020, 1040), (1005, 1035)]).stops, 1100) == 15
  expect stopped.refund(timer([(0, 1000), (1050, 1040), (1120, 1 << 40)]).stops, 5000) == 0
  expect stopped.refund(timer([(1119, 1 << 40)]).stops, 5000) == 1
  expect stopped.refund(timer([(0, 1 << 40)]).stops, 1031) == 11
}
