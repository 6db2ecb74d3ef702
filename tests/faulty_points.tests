// A vehicle that stands still among access points, some of which can't serve it.
import roaming { Dbm }
import ./helpers/timed_site { Health, Mast, TimedSite }

test "two loud points that ignore polls are each tried once in 30 s" {
  var site = TimedSite.new([
    Mast { level: -70 },
    Mast { level: -50, health: :ignores_polls },
    Mast { level: -52, health: :ignores_polls },
  ])

  site.run_until(1m)
  expect site.delivered() == 5999 and site.vehicle.missed == 0
  expect site.visits() == [0, 1, 2, 0, 1, 2, 0]
  expect site.moves[4].at == site.moves[2].at + 30s
}

test "a loud point that ignores polls doesn't hide a better one among 50" {
  masts = [
    Mast { level: -80 },
    Mast { level: -50, health: :ignores_polls },
    Mast { level: -60, since: 5s },
  ]

  var site = TimedSite.new(masts, unheard: 47)
  site.run_until(9s)
  expect site.visits() == [0, 1, 0, 2] and site.moves[3].reason is :better_signal
}

test "a loud point whose wire is cut is tried once in 30 s" {
  var site = TimedSite.new([Mast { level: -70 }, Mast { level: -50, health: :has_no_wire }])
  site.run_until(1m)
  expect site.delivered() == 5999 and site.vehicle.missed == 0
  expect site.visits() == [0, 1, 0, 1, 0] and site.moves[3].at == site.moves[2].at + 30s
}

test "two cut wires in a row overflow the buffer, and each packet that's missed was counted" {
  unwired = Mast { level: -50, health: :has_no_wire }
  var site = TimedSite.new([Mast { level: -70 }, unwired, unwired])
  site.run_until(5s)
  expect site.visits() == [0, 1, 2, 0] and site.delivered() + site.vehicle.missed == 499
  expect site.vehicle.missed == 22 and site.sessions[0].counts().overflowed == 22
}

test "a wire that's cut in the middle of a visit stops the packets, and nothing shows it" {
  var site = TimedSite.new([Mast { level: -50 }, Mast { level: -52 }])
  site.run_until(1s)
  site.masts[0].health = :has_no_wire
  site.run_until(10s)
  expect site.delivered() > 0 and site.taken_since(1s) == []
  expect site.visits() == [0] and site.vehicle.has_working_link()
  expect site.vehicle.missed == 0 and site.timeouts() == 0
}

type Strength = Dbm where -90 <= it <= -40
type Others = List<(Strength, Health)> where it.size <= 4

test "beside a point that works, no others keep a vehicle from its packets" (
  level: Strength,
  others: Others,
) {
  masts = [Mast { level }] + others.map(((strength, health)) => Mast { level: strength, health })
  var site = TimedSite.new(masts)
  for seconds in [2, 4, 6] {
    before = site.delivered()
    site.run_until(1s * seconds)
    expect site.delivered() > before
  }

  // By now each of them has been found out, and the vehicle gets every packet that's sent.
  (visits, delivered) = (site.visits(), site.delivered())
  site.run_until(8s)
  expect site.visits() == visits and site.delivered() == delivered + 200
  expect visits.all(
    point => visits.count(other => other == point) == 1 or masts[point].health is :works
  )
}
