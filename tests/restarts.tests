// A vehicle or the gateway restarts, alone or among other upsets.
import roaming { Counts, Envelope, Packet, Point, Poll, Request, Route, Start, Vehicle, Visit }
import /src/helpers { at }
import ./helpers/network { Network }
import ./helpers/scripted_site { ScriptedSite }
import ./helpers/steps { Odds, Step, Tight, faulty, long_run, room_for }

// The gateway has sent A to D. The vehicle has taken A and B at point 0, and has yet to confirm B.
fn partly_served() -> ScriptedSite {
  var site = ScriptedSite.new()
  site.send(["A", "B", "C", "D"])
  expect site.poll(2ms)?.payload == "A" and site.poll(4ms)?.payload == "B"
  site
}

// The vehicle comes on again at 100 ms and joins a point. It's sent E to H, and takes just those.
fn after_restart(start: Start, point: Point) -> ScriptedSite {
  var site = partly_served()
  site.vehicle = Vehicle.new([0, 1], start: start)
  site.join(point, 100ms)
  expect site.route.restarts == 1

  payloads: List<Text> = ["E", "F", "G", "H"]
  site.send(payloads)
  for i, payload in payloads {
    expect site.poll(102ms + 2ms * i) == Packet { sequence: i + 1, payload }
  }

  expect site.poll(110ms) is none and site.vehicle.missed == 0
  expect site.sessions[point].timeouts == 0
  site
}

test "a vehicle that restarts at the same point gets only what's sent afterward" {
  site = after_restart(2, point: 0)
  expect site.sessions[0].counts() == Counts { arrived: 8, delivered: 5, abandoned: 3 }
}

test "a vehicle that restarts at another point isn't forwarded its old packets" {
  site = after_restart(4_294_967_295, point: 1)
  expect not site.sessions[0].is_serving()
  expect site.sessions[0].counts() == Counts { arrived: 4, delivered: 1, abandoned: 3 }
  expect site.sessions[1].counts() == Counts { arrived: 4, delivered: 4 }
}

test "an earlier start's late poll and request are ignored, and its late packet is abandoned" {
  var site = after_restart(2, point: 0)
  visit = Visit { number: 9, point: 0, start: 1 }
  before = site.sessions[0]
  expect site.sessions[0].answer(Poll { visit, received: 50 }, at(112ms)) is none
  expect site.sessions[0] == before

  expect site.route.switch(Request { visit, is_retry: each(false, true) }) is none
  expect site.route.restarts == 1

  packet = Packet<Text> { sequence: 5, payload: "late" }
  site.deliver(Envelope { to: Visit { ..visit, number: 1 }, message: :packet(packet) })
  expect site.sessions[0].counts() == Counts { arrived: 9, delivered: 5, abandoned: 4 }
  expect site.poll(114ms) is none
}

test "a new gateway learns from a check-in where the vehicle is" {
  var site = partly_served()
  site.route = Route<Text>.new(start: 2)
  expect site.poll(999ms)?.payload == "C" and site.requests == 1
  expect site.route.send("too soon") fails roaming.NotAttached {}
  expect site.poll(1000ms)?.payload == "D" and site.requests == 2

  site.send(["E", "F"])
  expect site.poll(1002ms) == Packet { sequence: 1, payload: "E", gateway_start: 2 }
  expect site.poll(1004ms) == Packet { sequence: 2, payload: "F", gateway_start: 2 }
  expect site.poll(1999ms) is none and site.requests == 2
  expect site.poll(2000ms) is none and site.requests == 3
  expect site.vehicle.missed == 0 and site.route.restarts == 0 and site.sessions[0].timeouts == 0
  expect site.sessions[0].counts() == Counts { arrived: 6, delivered: 6 }
}

test "an old gateway's late packet is stale, and the new one's lost packet is missed" {
  var site = partly_served()
  delayed = site.route.send("X")
  site.route = Route<Text>.new(start: 2)
  expect site.poll(6ms)?.payload == "C"
    and site.poll(8ms)?.payload == "D"
    and site.poll(1000ms) is none

  _ = site.route.send("E")
  site.send(["F"])
  expect site.poll(1002ms)?.payload == "F" and site.poll(1004ms) is none
  site.deliver(delayed)
  expect site.poll(1006ms) is none and site.vehicle.missed == 1
  expect site.sessions[0].counts() == Counts { arrived: 6, delivered: 5, stale: 1 }
}

test "a vehicle that restarts without raising its number can get nothing at all" {
  var site = ScriptedSite.new()
  site.move_to(1, 100ms)
  site.move_to(0, 200ms)
  site.vehicle = Vehicle.new([0, 1, 2])
  site.vehicle.note_scan(0, -60, at(250ms))
  expect site.vehicle.roam(at(250ms))?.to == 0
  site.send(["A"])

  poll = site.vehicle.poll() else panic("the vehicle has joined")
  for time in [300ms, 2s] { expect site.sessions[0].answer(poll, at(time)) is none }
  expect site.sessions[0].waiting() == 1 and site.sessions[0].next_outgoing() is none
  expect site.route.restarts == 0
}

test "a gateway that restarts without raising its number loses packets that aren't missed" {
  var site = ScriptedSite.new()
  site.send(["A", "B"])
  expect site.poll(2ms)?.payload == "A" and site.poll(4ms)?.payload == "B"
  expect site.poll(6ms) is none

  site.route = Route<Text>.new()
  expect site.poll(1000ms) is none
  site.send(["C", "D", "E"])
  expect site.poll(1002ms)?.payload == "E" and site.poll(1004ms) is none
  expect site.vehicle.missed == 0
  expect site.sessions[0].counts() == Counts { arrived: 5, delivered: 3, stale: 2 }
}

test "a gateway that restarts in a handover can't release the old point, or count its packets" {
  var network = Network.new(8)
  network.run([:send, :deliver_all, :join(1), :restart_gateway(0)])
  network.settle()
  expect network.delivered == [2] and network.vehicle.missed == 0
  expect network.sessions[0].waiting() == 1 and network.sessions[1].timeouts == 0

  network.run([:join(0), :deliver_all, :poll])
  expect network.delivered == [2] and network.sessions[0].counts().stale == 1
}

test "an old gateway's packets are still forwarded when the new one makes a handover" {
  var network = Network.new(8)
  network.run([:send, :send, :deliver_all, :restart_gateway(0)])
  network.now += network.limits.check_in_interval
  network.run([:lose_reply, :deliver_all, :send, :join(1), :deliver_all])
  network.settle()
  expect network.delivered == [1, 2, 3, 4] and network.sessions[0].counts().forwarded == 3
}

type RestartingStep = Step where it.is_ordinary() or it is :restart_vehicle(_, _)

fn check_vehicle_restarts(capacity: Tight?, steps: [Step]) {
  var network = Network.new(capacity else room_for(steps))
  network.run(steps)
  network.settle()
  expect network.timeouts() == 0 and network.vehicle.missed <= network.overflowed()
}

test "on sound wires a vehicle's restart is an ordinary handover" (
  capacity: Tight?,
  steps: List<RestartingStep>,
) {
  check_vehicle_restarts(capacity, steps)
}

test "the same holds of a vehicle's restarts over long runs" (seed: u32, capacity: Tight?) {
  check_vehicle_restarts(capacity, long_run(seed, Odds { restart_vehicle: 0.05 }))
}

// The network checks its own rules at each step.
fn check_all_restarts(capacity: Tight?, steps: [Step]) {
  var network = Network.new(capacity else room_for(steps))
  network.run(steps)
  network.now += network.limits.check_in_interval  // A new gateway may be waiting for a check-in.
  network.settle()
}

test "whatever restarts, each start gets only its own packets, in order, and service returns" (
  capacity: Tight,
  steps: List<Step>,
) {
  check_all_restarts(capacity, steps)
}

test "the same holds of restarts over long runs" (seed: u32, capacity: Tight?) {
  odds = Odds { ..faulty, restart_vehicle: 0.035, restart_gateway: 0.035, check_in: 0.035 }
  check_all_restarts(capacity, long_run(seed, odds))
}

test "changes of capacity keep order over long runs, among faults and restarts" (seed: u32) {
  odds = Odds {
    ..faulty,
    restart_vehicle: 0.02,
    restart_gateway: 0.02,
    check_in: 0.02,
    resize: 0.3,
  }

  check_all_restarts(4, long_run(seed, odds))
}
