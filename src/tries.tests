test "a change that's undone at once goes on counting, and one that lasts is forgotten" {
  start = Clock.monotonic()
  moved: Map<Text, Text> = Map.of_pairs([("400", "202")])
  var tries = Tries.new()
  tries.add("400", "202", start)
  tries.read_back(moved, start + 10ms)
  expect tries.strikes("400", "202") == 1
  tries.read_back(moved, start + 5s)
  expect tries.is_empty() and tries.may_retry("401", "555")
}

test "a slow failure is followed by as long a wait, but by at most 15 s" {
  (took, wait) = each((0s, 0s), (5s, 5s), (12s, 12s), (1h, 15s))
  start = Clock.monotonic()
  var tries = Tries.new()
  tries.add("400", "202", start)
  tries.read_back(Map(), start + took)
  expect not tries.may_retry("400", "202")

  tries.end_round((_, _) => true)
  if wait > 0s {
    tries.read_back(Map(), start + took + wait - 1ms)
    expect not tries.may_retry("400", "202")
  }

  tries.read_back(Map(), start + took + wait)
  expect tries.may_retry("400", "202")
}

test "a limit on calls excuses a change once, so one that always gets a 429 still gives way" {
  start = Clock.monotonic()
  var tries = Tries.new()
  for count in 0..3 {
    tries.add("400", "202", start, error.new(503, code: "429"))
    tries.read_back(Map(), start + 2s)
    expect tries.strikes("400", "202") == count
  }
}
