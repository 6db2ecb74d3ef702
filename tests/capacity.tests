// A running session's capacity is changed.
import roaming { Counts, Point, Route, TooManyWaiting, Vehicle }
import /src/helpers { at }
import ./helpers/network { Network }
import ./helpers/scripted_site { ScriptedSite }
import ./helpers/steps { Odds, Step, long_run }

// A change has nothing to send.
fn ScriptedSite.resize(edit self, point: Point, capacity: Int) {
  @sessions[point].set_capacity(capacity)
  expect @sessions[point].capacity() == capacity and @sessions[point].next_outgoing() is none
}

// The vehicle takes these packets, and then polls once more.
fn ScriptedSite.expect_only(edit self, payloads: [Text], time: Duration) {
  for payload in payloads { expect @poll(time)?.payload == payload }
  expect @poll(time) is none
}

test "new places can be filled at once" {
  var site = ScriptedSite.new()
  site.send(["A", "B", "C", "D"])
  site.resize(0, 6)
  site.send(["E", "F", "G"])
  expect site.sessions[0].capacity() == 6 and site.sessions[0].waiting() == 6
  expect site.sessions[0].counts() == Counts { arrived: 7, overflowed: 1 }

  site.expect_only(["A", "B", "C", "D", "E", "F"], 2ms)
  expect site.sessions[0].counts().delivered == 6 and site.sessions[0].timeouts == 0
}

test "a packet that has overflowed stays lost, and one that's unconfirmed doesn't come again" {
  var site = ScriptedSite.new()
  site.send(["A", "B", "C", "D", "E"])
  expect site.poll(2ms)?.payload == "A"
  site.resize(0, 6)
  site.send(["F"])
  site.expect_only(["B", "C", "D", "F"], 4ms)
  expect site.vehicle.missed == 1
  expect site.sessions[0].counts() == Counts { arrived: 6, delivered: 5, overflowed: 1 }
}

test "places that are given up can't be filled" {
  var site = ScriptedSite.new()
  site.send(["A"])
  site.resize(0, 2)
  site.send(["B", "C"])
  expect site.sessions[0].capacity() == 2 and site.sessions[0].waiting() == 2
  expect site.sessions[0].counts().overflowed == 1
  site.expect_only(["A", "B"], 2ms)
}

// A to D wait at point 0, whose release is delayed. Point 1, which was first polled at 100 ms, is
// holding E and F back.
fn in_pause() -> ScriptedSite {
  var site = ScriptedSite.new()
  site.send(["A", "B", "C", "D"])
  site.delays_releases = true
  for ms in 20..100 by 2 { site.vehicle.note_no_reply(at(1ms * ms)) }
  site.join(1, 100ms)
  site.send(["E", "F"])
  site
}

test "places that are added in a pause take forwarded packets, at that point alone" {
  var site = in_pause()
  site.resize(1, 6)
  expect site.poll(110ms) is none
  site.deliver(site.delayed[0])
  site.expect_only(["A", "B", "C", "D", "E", "F"], 112ms)
  expect site.vehicle.missed == 0
  expect site.sessions[1].counts().overflowed == 0 and site.sessions[1].timeouts == 0
  expect site.sessions[0].counts().forwarded == 4 and site.sessions[0].capacity() == 4
}

test "a change neither ends nor lengthens a pause" {
  var site = in_pause()
  site.resize(1, 6)
  expect site.poll(149ms) is none and site.poll(150ms)?.payload == "E"
  expect site.sessions[1].timeouts == 1
}

test "places that are given up in a pause can't take forwarded packets" {
  var site = in_pause()
  site.resize(1, 3)
  site.deliver(site.delayed[0])
  site.expect_only(["A", "E", "F"], 110ms)
  expect site.sessions[1].counts().overflowed == 3 and site.vehicle.missed == 3
}

test "a change lasts through a restart of the vehicle" {
  var site = ScriptedSite.new()
  site.send(["A", "B"])
  site.resize(0, 6)
  site.vehicle = Vehicle.new([0, 1], start: 2)
  site.join(0, 100ms)
  site.send(["C", "D", "E", "F", "G", "H", "I"])
  expect site.sessions[0].capacity() == 6 and site.sessions[0].waiting() == 6
  expect site.sessions[0].counts() == Counts { arrived: 9, abandoned: 2, overflowed: 1 }
}

test "a change doesn't move the next check-in, and lasts through a restart of the gateway" {
  var site = ScriptedSite.new()
  site.route = Route<Text>.new(start: 2)
  expect site.poll(500ms) is none
  site.resize(0, 1)
  expect site.poll(999ms) is none and site.requests == 1
  expect site.poll(1000ms) is none and site.requests == 2
  site.send(["A", "B"])
  expect site.sessions[0].counts() == Counts { arrived: 2, overflowed: 1 }
}

test "setting the capacity that a session has changes nothing" {
  var site = in_pause()
  point: Point = each(0, 1)
  before = site.sessions[point]
  site.resize(point, 4)
  expect site.sessions[point] == before
}

test "fewer places than there are packets waiting are refused, until the packets have gone" {
  var site = ScriptedSite.new()
  site.send(["A", "B", "C"])
  expect site.poll(2ms)?.payload == "A"  // It keeps its place until it's confirmed.
  before = site.sessions[0]
  expect site.sessions[0].set_capacity(each(1, 2)) fails TooManyWaiting { waiting: 3 }
  expect site.sessions[0] == before

  expect site.poll(4ms)?.payload == "B"
  site.resize(0, 2)
  site.expect_only(["C"], 6ms)
  expect site.sessions[0].counts() == Counts { arrived: 3, delivered: 3 }
}

type ResizingStep = Step where it.is_ordinary() or it is :resize(_, _)

fn check_resizing(steps: [Step]) {
  var network = Network.new(4)
  network.run(steps)
  network.settle()
  network.expect_only_overflows_lost()
}

test "as capacities change on sound wires, only a counted overflow loses a packet" (
  steps: List<ResizingStep>,
) {
  check_resizing(steps)
}

test "the same holds of changing capacities over long runs" (seed: u32) {
  check_resizing(long_run(seed, Odds { resize: 0.3 }))
}
