fn tally_of(settings: Settings, limits: Limits) -> Tally {
  var tally = Tally {}
  for seed in 0..2 { drive(seed, 90s, settings, limits, edit tally) }
  tally
}

test "with the defaults nothing is lost, and the margin saves most of the switches" {
  steady = tally_of(Settings {}, Limits {})
  expect steady.after_loss > 0 and steady.handovers > steady.after_loss and steady.forwarded > 0
  expect (steady.bounces, steady.missed, steady.overflowed, steady.out_of_order) == (0, 0, 0, 0)
  expect steady.delivered > 17_900 and steady.longest_wait < 150ms

  eager = tally_of(Settings { margin_db: 0, dwell: 0s, smoothing: 0s }, Limits {})
  expect eager.handovers > 10 * steady.handovers
  expect (eager.missed, eager.out_of_order) == (0, 0)
}

test "with too small a buffer, every packet that's missed was counted as an overflow" {
  tally = tally_of(Settings {}, Limits { capacity: 4 })
  expect tally.missed > 0 and tally.missed == tally.overflowed and tally.out_of_order == 0
}
