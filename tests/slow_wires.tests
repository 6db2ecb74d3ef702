// README.md's advice on how long a pause sound wires need.
import roaming { Limits }
import ./timed_site { Mast, Setup, Site }

// README.md asks for no longer pause, whatever the hop.
fn advised_pause(_hop: Duration) -> Duration { Limits {}.max_pause }

// Point 0 goes out of range at 1 s, and the vehicle moves to point 1.
fn one_handover(hop: Duration, limits: Limits) -> Site {
  masts = [Mast { level: -60, until: 1s }, Mast { level: -70 }]
  var site = Site.new(masts, setup: Setup { hop, limits })
  site.run_until(3s)
  expect site.visits() == [0, 1]
  site
}

test "with the advised pause, a handover on slow wires loses nothing" {
  (hop, enough) = each((20ms, 70ms), (30ms, 100ms))
  site = one_handover(hop, Limits { max_pause: each(enough, advised_pause(hop)) })
  expect site.timeouts() == 0 and site.vehicle.missed == 0
}

test "too short a pause times out, and the forwarded packets are counted as stale and missed" {
  site = one_handover(20ms, Limits {})
  expect site.timeouts() == 1 and site.vehicle.missed == 11
  expect site.total(counts => counts.stale) == 11 and site.total(counts => counts.overflowed) == 0
}
