// A vehicle whose visits keep failing finds the point that works.
import random
import roaming { Dbm, Point, Settings }
import ./helpers/timed_site { Health, Mast, Setup, TimedSite }

test "beside two points with no wire, a third that's mended at 3 s is serving by 5 s" {
  health = each(Health.has_no_wire, :ignores_polls)
  turn = each(1ms, 2ms, 5ms, 8ms)
  masts = [
    Mast { level: -70, since: 1s, health, mended_at: 3s },
    Mast { level: -50, since: 1s, health: :has_no_wire },
    Mast { level: -52, since: 1s, health: :has_no_wire },
    Mast { level: -60, until: 1s },
  ]

  var site = TimedSite.new(masts, each(4..=50) - masts.size, Setup { turn })
  site.run_until(4900ms)
  before = site.delivered()
  site.run_until(5s)
  expect site.vehicle.visit()?.point == 0 and site.delivered() >= before + 9
}

// Runs until the vehicle gets a packet, or has made this many more handovers.
fn TimedSite.run_for_handovers(edit self, count: Int) {
  (moves, delivered) = (@moves.size, @delivered())
  while @moves.size < moves + count and @delivered() == delivered {
    expect @elapsed < 1h
    @run_until(@elapsed + @setup.turn)
  }
}

fn pick<T: Owned + Copy>(edit rng: random.Rng, choices: [T]) -> T {
  choices[rng.below(choices.size)]
}

// Any list, radio and rule for a lost link. A turn of over `forget_after` could join no point at
// all. Nothing stops being avoided, since that would hide a point's having been passed over.
fn any_setup(edit rng: random.Rng) -> Setup {
  turn = 1ms * (1 + rng.below(pick(edit rng, [4, 10, 40, 500])))
  lost_after = pick(edit rng, [0ms, 20ms, 60ms, 60ms, 700ms])
  lost_polls = pick(edit rng, [1, 2, 3, 5, 5, 8])
  Setup { turn, settings: Settings { lost_after, lost_polls, avoid_for: 24h } }
}

test "whatever the list and the radio, a point that starts to work is soon tried" (seed: u32) {
  var rng = random.new(seed)
  setup = any_setup(edit rng)

  // A few of the listed points are in range, and none of them works.
  var masts = List.filled(3 + rng.below(48), Mast { level: -90, until: 0s })
  in_range = min(masts.size, 3 + rng.below(3))
  for edit mast in masts[..in_range] {
    health = pick(edit rng, [Health.has_no_wire, :ignores_polls])
    mast = Mast { level: Dbm(-50 - rng.below(30)), health }
  }

  rng.shuffle(edit masts)
  mended = masts.find_where(mast => mast.until > 0s) else panic("some are in range")

  // One of them may be out of range for a while, or from the start. Then it comes back, and works.
  var site = TimedSite.new(masts, setup: setup)
  site.run_for_handovers(rng.below(12))
  was_tried = site.visits().has(Point(mended))
  is_hidden = rng.chance(0.5)
  if is_hidden { site.masts[mended].until = 0s }
  site.run_for_handovers(rng.below(12))
  site.masts[mended] = Mast { level: masts[mended].level }

  // The sweep may have to find it first. At worst there's one scan in a visit, and the sweep gets
  // one in four.
  before = site.moves.size
  two_rounds = 2 * in_range + 1
  site.run_for_handovers(4 * masts.size + two_rounds)
  expect site.delivered() > 0 and site.vehicle.visit()?.point == Point(mended)

  // If every visit has failed, a point that was tried and has stayed in range needs no finding.
  if was_tried and not is_hidden and site.moves.all(move => move.reason is not :better_signal) {
    expect site.moves.size - before < two_rounds
  }
}
