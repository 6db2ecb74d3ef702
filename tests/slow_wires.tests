// README.md's advice on how long a pause sound wires need.
import random
import roaming { Limits, Point, Settings }
import ./helpers/timed_site { Mast, Setup, TimedSite }

// For each run of n handovers, it's more than n + 2 hops, less the time from the first to the last.
fn advised_pause(hop: Duration, handovers: [Duration] = [0s]) -> Duration {
  var needed = 0s
  for last, time in handovers {
    for first in 0..=last {
      needed = max(needed, hop * (last - first + 1 + 2) - (time - handovers[first]))
    }
  }

  needed + 1ms
}

// Point 0 goes out of range at 1 s, and the vehicle moves to point 1.
fn one_handover(hop: Duration, limits: Limits) -> TimedSite {
  masts = [Mast { level: -60, until: 1s }, Mast { level: -70 }]
  var site = TimedSite.new(masts, setup: Setup { hop, limits })
  site.run_until(3s)
  expect site.visits() == [0, 1]
  site
}

test "with the advised pause, a handover on slow wires loses nothing" {
  (hop, enough) = each((20ms, 70ms), (30ms, 100ms))
  site = one_handover(hop, Limits { max_pause: each(enough, advised_pause(hop)) })
  expect site.timeouts() == 0 and site.vehicle.missed == 0
}

test "too short a pause times out, and the forwarded packets are counted as stale and missed" {
  site = one_handover(20ms, Limits {})
  expect site.timeouts() == 1 and site.vehicle.missed == 11
  expect site.total(counts => counts.stale) == 11 and site.total(counts => counts.overflowed) == 0
}

// The vehicle moves to a point at `begins`, but the point hears no poll until `heard`.
data Stay { point: Point, begins: Duration, heard: Duration }

// Makes these visits after one to point 0, and no others. There's room for every packet.
fn make_visits(masts: [Mast], hop: Duration, max_pause: Duration, stays: [Stay]) -> TimedSite {
  settings = Settings { dwell: 0s, smoothing: 0s, lost_after: 24h }
  limits = Limits { capacity: 500, max_pause, wire_timeout: max_pause }
  var site = TimedSite.new(masts, setup: Setup { turn: 1ms, hop, settings, limits })
  for stay in stays {
    site.run_until(stay.begins)
    site.vehicle.note_scan(site.moves[site.moves.size - 1].to, -90, site.now())
    site.vehicle.note_scan(stay.point, -50, site.now())
    site.masts[stay.point].health = :ignores_polls
    site.masts[stay.point].mended_at = stay.heard
  }

  site.run_until(site.elapsed + max_pause + 500ms)
  expect site.visits() == [Point(0)] + stays.map(stay => stay.point)
  site
}

// Up to 8 visits among 3 points, from 1 s on. Each lasts `shortest` or more.
fn any_stays(edit rng: random.Rng, shortest: Duration, spread: Duration) -> List<Stay> {
  var stays = List<Stay>(), begins = 1s, point: Point = 0
  for _ in 0..=rng.below(8) {
    point = (point + 1 + u16(rng.below(2))) % 3
    length = shortest + 1ms * rng.below(1 + if rng.chance(0.5) { 2 } else { spread.ms() })
    stays.push(Stay {
      point,
      begins,
      heard: begins + if rng.chance(0.3) { length - 1ms } else { 0s },
    })

    begins += length
  }

  stays
}

// Some of the points' wires are faster than the slowest.
fn any_masts(edit rng: random.Rng, slowest: Duration) -> List<Mast> {
  List.filled_by(3, _ => {
    hop = if rng.chance(0.7) { slowest } else { 1ms * (1 + rng.below(slowest.ms())) }
    Mast { level: -60, hop }
  })
}

fn TimedSite.expect_no_loss(self) {
  expect @timeouts() == 0 and @vehicle.missed == 0 and @total(counts => counts.stale) == 0

  // The rest are on their way.
  expect @route.sent - @delivered() <= @setup.hop / @setup.interval + 2
}

test "with the advised pause, no run of handovers on sound wires loses anything" (seed: u32) {
  var rng = random.new(seed)
  hop = 1ms * (1 + rng.below(100))
  stays = any_stays(edit rng, 1ms, hop * 2)
  max_pause = advised_pause(hop, stays.map(stay => stay.heard))
  make_visits(any_masts(edit rng, hop), hop, max_pause, stays).expect_no_loss()
}

test "handovers at any speed need all of the advised pause" {
  (hop, count, gap) = (20ms, each(1..=5), each(1ms, 10ms, 20ms, 60ms))
  stays = List.filled_by(count, i => {
    Stay { point: u16((i + 1) % 3), begins: 1s + gap * i, heard: 1s + gap * i }
  })

  // A marker that comes at the very moment of a poll is in time here, which takes 1 ms more off.
  max_pause = advised_pause(hop, stays.map(stay => stay.heard)) - 2ms
  expect make_visits(List.filled(3, Mast { level: -60 }), hop, max_pause, stays).timeouts() > 0
}

test "if visits last 60 ms, as they do by default, over 4 hops of up to 60 ms is enough" (
  seed: u32,
) {
  var rng = random.new(seed)
  hop = 1ms * (1 + rng.below(60))
  stays = any_stays(edit rng, Settings {}.lost_after, hop)
  make_visits(any_masts(edit rng, hop), hop, hop * 4 + 1ms, stays).expect_no_loss()
}

test "the default pause covers a handover with hops of 16 ms, and not of 17 ms" {
  one_handover(16ms, Limits {}).expect_no_loss()
  expect one_handover(17ms, Limits {}).timeouts() == 1
}
