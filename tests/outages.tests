// The vehicle or the gateway is off for a while.
import roaming { Route, Vehicle }
import ./helpers/timed_site { Mast, TimedSite }

// A part is off from `from`, and comes back as start 2 at `until`.
data Outage { from: Duration, until: Duration }

fn is_off(outage: Outage?, time: Duration) -> Bool {
  outage is some(off) and off.from <= time < off.until
}

// Runs for 30 s. The vehicle hears point 1 from 2 s to 22 s, and point 0 otherwise. No packet may
// ever be missed.
fn run(vehicle_off: Outage? = none, gateway_off: Outage? = none) -> TimedSite {
  var site =
    TimedSite.new([Mast { level: -60, until: 2s }, Mast { level: -60, since: 2s, until: 22s }])
  while site.elapsed < 30s {
    if site.elapsed == 22s { site.masts[0] = Mast { level: -60 } }
    if site.elapsed == vehicle_off?.until { site.vehicle = Vehicle.new([0, 1], start: 2) }
    if site.elapsed == gateway_off?.until { site.route = Route<Duration>.new(start: 2) }
    site.is_vehicle_on = not is_off(vehicle_off, site.elapsed)
    site.is_gateway_on = not is_off(gateway_off, site.elapsed)

    site.run_until(site.elapsed + site.setup.turn)
    expect site.vehicle.missed == 0
  }

  site
}

test "a vehicle that's off for 5 s gets new packets again, and none of the old" {
  site = run(vehicle_off: Outage { from: 20s, until: 25s })
  later = site.taken_since(25s)
  expect later[0].taken_at <= 25100ms and site.route.restarts == 1
  expect later.map(delivery => delivery.sent_at) == site.sent.filter(time => time > 25s)

  // The packet at 25 s was sent before the gateway had heard of the restart.
  while_off = site.sent.count(time => 20s <= time <= 25s)
  expect site.sessions[1].counts().abandoned == 32 and site.sessions[1].waiting() == 0
  expect site.sessions[1].counts().overflowed == while_off - 32
}

test "a vehicle that moves while the gateway is down gets all that either start sent" {
  site = run(gateway_off: Outage { from: 20s, until: 25s })
  first = site.taken_since(25s)[0]
  expect first.taken_at <= 25100ms and first.point == 0
  expect site.deliveries.map(delivery => delivery.sent_at) == site.sent
}

test "service returns after both have been off, and the new gateway sees no restart" {
  site = run(Outage { from: 20500ms, until: 21500ms }, Outage { from: 20s, until: 21s })
  expect site.taken_since(21500ms)[0].taken_at <= 21600ms and site.route.restarts == 0
  expect site.deliveries.map(delivery => delivery.sent_at) == site.sent
}

test "a vehicle that joins while the gateway is off avoids a good point for 30 s" {
  var site = TimedSite.new([Mast { level: -50 }, Mast { level: -80 }])
  site.is_gateway_on = false
  site.run_until(400ms)
  site.is_gateway_on = true
  site.run_until(500ms)
  expect site.visits() == [0, 1] and site.deliveries.last()?.point == 1

  site.run_until(30s)
  expect site.visits() == [0, 1]
  site.run_until(31s)
  expect site.visits() == [0, 1, 0] and site.vehicle.missed == 0
}
