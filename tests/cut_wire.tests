// README.md's advice on how many places a visit to a point with no wire needs, and where.
import random
import roaming { Limits, Settings }
import ./helpers/timed_site { Mast, Setup, TimedSite }

// There's a place for each packet that's sent while the vehicle is away.
fn advised_places(setup: Setup, listed: Int, is_lost: Bool) -> Int {
  turns = max(2 * setup.settings.lost_polls, 4 * listed)
  leaving = max(setup.settings.lost_after, setup.turn * turns)
  away = setup.limits.wire_timeout + leaving + setup.hop * 3 + setup.turn * 12
  (away + if is_lost { leaving } else { 0s }).ms().ceil_div(setup.interval.ms())
}

test advised_places {
  Setup {}, 7, true  => 35
  Setup {}, 50, true => 103
}

// Point 0 goes out of range at 1 s. Point 1 has no wire, and point 2 works.
fn after_lost_link(places: [Int; 3]) -> TimedSite {
  var site = TimedSite.new([
    Mast { level: -60, until: 1s },
    Mast { level: -65, health: :has_no_wire },
    Mast { level: -70 },
  ])

  for point, capacity in places { site.sessions[point].set_capacity(capacity) }
  site.run_until(3s)
  expect site.visits() == [0, 1, 2]
  expect site.vehicle.missed == site.total(counts => counts.overflowed)
  site
}

test "with the advised places, a cut wire after a lost link loses nothing" {
  places = each(34, advised_places(Setup {}, 3, true))
  expect after_lost_link([places; 3]).vehicle.missed == 0
}

test "with the default places it overflows, and that's counted" {
  expect after_lost_link([32; 3]).vehicle.missed == 2
}

test "the old point and the new one both need the places, and the one with no wire needs none" {
  (places, missed) = each(([64, 32, 32], 2), ([32, 32, 64], 1), ([34, 1, 34], 0))
  expect after_lost_link(places).vehicle.missed == missed
}

// Any radio that keeps up with the packets, and any wires, with a pause that's long enough for
// them.
fn any_setup(edit rng: random.Rng) -> Setup {
  interval = 1ms * (2 + rng.below(30))
  hop = 1ms * (1 + rng.below(30))
  max_pause = max(50ms, hop * 3 + 1ms)
  Setup {
    turn: 1ms * (1 + rng.below(min(10, interval.ms() - 1))),
    hop,
    interval,
    settings: Settings { lost_after: 1ms * rng.below(150), lost_polls: 1 + rng.below(8) },
    limits: Limits { max_pause, wire_timeout: max_pause + 1ms * rng.below(400) },
  }
}

// One point serves the vehicle until it's out of range, or until a louder one with no wire draws
// the vehicle away. The points that work have this many places.
fn visit_cut_wire(edit rng: random.Rng, setup: Setup, listed: Int, is_lost: Bool, places: Int) {
  change = 1s + 1ms * rng.below(100)
  since = if rng.chance(0.5) { 600ms } else { change }
  var masts = List.filled(listed, Mast { level: -90, until: 0s })
  masts[0] = Mast { level: -60, until: if is_lost { change } else { 24h } }
  masts[1] = Mast { level: if is_lost { -65 } else { -50 }, health: :has_no_wire, since }
  masts[2] = Mast { level: -70, since }
  rng.shuffle(edit masts)

  var site = TimedSite.new(masts, setup: setup)
  for point, mast in masts {
    site.sessions[point].set_capacity(if mast.health is :works { places } else { 1 })
  }

  site.run_until(9s)
  expect site.moves.size >= 2 and site.total(counts => counts.overflowed) == 0
  expect site.vehicle.missed == 0
  expect site.sessions.all(session => session.waiting() == 0 or session.is_serving())
}

test "with the advised places, no visit to a point with no wire loses anything" (seed: u32) {
  var rng = random.new(seed)
  setup = if rng.chance(0.3) { Setup {} } else { any_setup(edit rng) }
  listed = 3 + rng.below(if rng.chance(0.5) { 3 } else { 48 })
  is_lost = rng.chance(0.5)
  visit_cut_wire(edit rng, setup, listed, is_lost, advised_places(setup, listed, is_lost))
}

test "the default places cover a visit that leaves a working link, whatever the list" (seed: u32) {
  var rng = random.new(seed)
  visit_cut_wire(edit rng, Setup {}, 3 + rng.below(48), false, Limits {}.capacity)
}
