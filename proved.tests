// With a usual time of zero, any weight that was left would show.
test "the weight really does run out, as the proof about a faded stall needs" {
  start = Clock.monotonic()
  reports = [Report { took: 0s, when: start }, Report { took: 0s, when: start }]
  (mild, severe) = with_longer_stall(reports, 1, 1_000h, 1m)
  expect severe.seconds(start + 1_000m, 1m) != mild.seconds(start + 1_000m, 1m)
  expect severe.seconds(start + 1_080m, 1m) == 0.0 and mild.seconds(start + 1_080m, 1m) == 0.0
}
