// Handovers on wires that keep order and lose nothing, however slow each one is.
import ./helpers/network { Network }
import ./helpers/steps { Step, Tight, long_run, room_for }

test "packets that were waiting, on the wire and fresh all arrive in order" {
  var network = Network.new(8)
  network.run([:send, :send, :deliver_all, :lose_reply, :send, :join(1), :deliver(1), :send])
  network.run([:deliver(2)])
  expect network.sessions[1].waiting() == 1
  network.run([:poll])
  expect network.delivered == []

  network.run([:deliver_all, :poll, :poll, :poll, :poll])
  expect network.delivered == [1, 2, 3, 4] and network.sessions[0].counts().forwarded == 3
}

test "a vehicle doesn't scan in the middle of a pause" {
  var network = Network.new(8)
  network.run([:join(1)])
  expect network.vehicle.next_scan(network.now) is none

  network.run([:deliver_all, :poll])
  expect network.vehicle.next_scan(network.now) is not none
}

// Point 1 is released from visits 2 and 4 before the marker for visit 2 has reached it.
test "a marker isn't forgotten when a point is left twice before it can be sent" {
  var network = Network.new(8)
  network.run([:send, :join(1), :join(0), :join(1), :join(0), :deliver_all, :poll])
  expect network.delivered == [1] and network.sessions[0].timeouts == 0
}

type OrdinaryStep = Step where it.is_ordinary()

fn check_sound_wires(capacity: Tight?, steps: [Step]) {
  var network = Network.new(capacity else room_for(steps))
  network.run(steps)
  network.settle()
  network.expect_only_overflows_lost()
  if network.limits.capacity >= network.sent { expect network.overflowed() == 0 }
}

test "on sound wires one point serves, and only a counted overflow loses a packet" (
  capacity: Tight?,
  steps: List<OrdinaryStep>,
) {
  check_sound_wires(capacity, steps)
}

test "the same holds over long runs" (seed: u32, capacity: Tight?) {
  check_sound_wires(capacity, long_run(seed))
}
