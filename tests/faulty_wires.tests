// Handovers with lost, repeated and reordered messages, timeouts, and points that restart.
import ./helpers/network { Network, max_pause }
import ./helpers/steps { Odds, Step, Tight, faulty, long_run, room_for }

test "after a timeout the old point still thinks that it serves, but only the new one does" {
  var network = Network.new(8)
  network.run([:send, :deliver_all, :lose_reply, :join(1), :deliver(0), :send, :deliver(1)])
  network.wires.clear()  // The release is lost.
  network.now += max_pause
  network.run([:poll])
  expect network.sessions.map(session => session.is_serving()) == [true, true, false]
  expect network.servers() == [1] and network.delivered == [2]
}

// The request for the third visit is overtaken by the fourth's, so point 0 is released only once.
test "packets aren't stranded at a point whose second visit the gateway never saw" {
  var network = Network.new(8)
  network.run([:send, :deliver_all, :join(1), :deliver(0), :join(0), :join(2), :deliver(2)])
  network.settle()
  expect network.delivered == [1, 2]
}

test "a request that the wire repeats doesn't end the pause, or cost a packet" {
  var network = Network.new(8)
  network.run([:send, :deliver_all, :join(1)])
  network.wires.push(network.wires[0])
  network.run([:deliver(0), :deliver(0), :send])
  while network.wires.size > 1 { network.run([:overtake(1)]) }  // Everything overtakes the release.
  network.run([:poll])
  expect network.delivered == [] and not network.sessions[1].is_serving()

  network.run([:deliver_all, :poll, :poll])
  expect network.delivered == [1, 2]
}

// Its request looks like a repeat of the one from before the restart, and only a retry is answered.
test "a point that restarts in the middle of a visit serves again after one pause" {
  var network = Network.new(8)
  network.run([:restart_point(0), :poll, :send, :deliver_all, :poll])
  expect network.delivered == []

  network.now += max_pause
  network.run([:poll])
  expect network.delivered == [1] and network.sessions[0].timeouts == 1

  network.run([:deliver_all, :join(1), :deliver_all])
  expect network.sessions[1].is_serving()
}

test "a reply that comes after its visit is over is ignored, and its packet is forwarded" {
  var network = Network.new(8)
  network.run([:send, :deliver_all, :lose_reply, :join(1), :late_reply(1), :late_reply(0)])
  expect network.delivered == []

  network.run([:deliver_all, :poll])
  expect network.delivered == [1]
}

type RepeatingStep = Step where it.is_ordinary() or it is :deliver_twice(_)

fn check_repeating_wires(steps: [Step]) {
  var network = Network.new(room_for(steps))
  network.run(steps)
  network.settle()
  expect network.timeouts() == 0 and network.delivered == List.filled_by(network.sent, i => i + 1)
}

test "on wires that repeat messages one point serves, and nothing is lost" (
  steps: List<RepeatingStep>,
) {
  check_repeating_wires(steps)
}

test "the same holds of repeats over long runs" (seed: u32) {
  check_repeating_wires(long_run(seed, Odds { deliver_twice: 0.25 }))
}

type FaultyStep = Step
  where it is not (:restart_vehicle(_, _) | :restart_gateway(_) | :resize(_, _))

fn check_faulty_wires(capacity: Tight?, steps: [Step]) {
  var network = Network.new(capacity else room_for(steps))
  network.run(steps)
  network.settle()
  expect network.delivered.size + network.vehicle.missed == network.sent
}

test "whatever fails, one point serves, order is kept, losses are counted and service returns" (
  capacity: Tight,
  steps: List<FaultyStep>,
) {
  check_faulty_wires(capacity, steps)
}

test "the same holds of faults over long runs" (seed: u32, capacity: Tight?) {
  check_faulty_wires(capacity, long_run(seed, faulty))
}
