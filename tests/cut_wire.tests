// README.md's advice on how many places a visit to a point with no wire needs, and where.
import roaming { Limits }
import ./timed_site { Mast, Setup, Site }

// README.md says that the default covers one such visit.
fn advised_places(_setup: Setup, _listed: Int) -> Int { Limits {}.capacity }

// Point 0 goes out of range at 1 s. Point 1 has no wire, and point 2 works.
fn after_lost_link(places: [Int; 3]) -> Site {
  var site = Site.new([
    Mast { level: -60, until: 1s },
    Mast { level: -65, health: :has_no_wire },
    Mast { level: -70 },
  ])

  for point, capacity in places { site.sessions[point].set_capacity(capacity) }
  site.run_until(3s)
  expect site.visits() == [0, 1, 2]
  expect site.vehicle.missed == site.total(counts => counts.overflowed)
  site
}

test "with the advised places, a cut wire after a lost link loses nothing" {
  places = each(34, advised_places(Setup {}, 3))
  expect after_lost_link([places; 3]).vehicle.missed == 0
}

test "with the default places it overflows, and that's counted" {
  expect after_lost_link([32; 3]).vehicle.missed == 2
}

test "the old point and the new one both need the places, and the one with no wire needs none" {
  (places, missed) = each(([64, 32, 32], 2), ([32, 32, 64], 1), ([34, 1, 34], 0))
  expect after_lost_link(places).vehicle.missed == missed
}
