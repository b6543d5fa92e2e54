fn rhythm_of(gaps: [Duration]) -> Rhythm {
  var rhythm = Rhythm.new(Moment.epoch())
  for gap in gaps { rhythm.add_edit(rhythm.last_edit + gap) }
  rhythm
}

test "a new file waits five minutes, or half its longest delay if that's less" {
  expect rhythm_of([]).quiet_needed(24h) == 5m
  expect rhythm_of([]).quiet_needed(4m) == 2m
  expect rhythm_of([]).quiet_needed(0s) == 0s
}

test "a file that's edited in bursts waits out its usual pause, and not the breaks" {
  expect rhythm_of([4m, 10m, 6m, 23h, 8m, 2m, 23h]).quiet_needed(24h) == 15m
}

test "a file that's saved once and then left hardly waits" {
  expect rhythm_of([24h, 24h, 24h]).quiet_needed(24h) == 30s
  expect rhythm_of([24h, 24h, 1h, 24h, 24h]).quiet_needed(24h) == 30s
}

test "a daily edit is a pause if the file can wait a week" {
  expect rhythm_of([24h, 24h, 24h]).quiet_needed(24h * 7) == 36h
}

test "one long pause among many doesn't count" {
  expect rhythm_of(List.filled(12, 2m) + [5h]).quiet_needed(24h) == 3m
}

test "old habits are forgotten" {
  expect rhythm_of(List.filled(20, 1h) + List.filled(20, 2m)).quiet_needed(24h) == 3m
}

test "neither the writes of one save nor a clock that goes back make a gap" {
  expect rhythm_of([1s, 0s, 1s, -1h]).gaps.is_empty()
}

test "a file that's left alone settles within its longest delay" (gaps: List<u16>, delay: u16) {
  longest_delay = 1s * Int(delay)
  quiet = rhythm_of(gaps.map(gap => 1s * Int(gap))).quiet_needed(longest_delay)
  expect 0s <= quiet <= longest_delay
}
