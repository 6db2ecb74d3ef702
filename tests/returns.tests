// A vehicle comes back to its point from one with no wire, so the gateway never knew that it left.
import roaming { Counts }
import ./helpers/network { Network }
import ./helpers/scripted_site { ScriptedSite }
import ./helpers/steps { Step, Tight, faulty, long_run }

// What the vehicle takes when it polls every 2 ms, for 40 ms.
fn ScriptedSite.take_from(edit self, first: Duration) -> List<Text> {
  List.filled_by(20, i => first + 2ms * i).filter_map(time => @poll(time)?.payload)
}

// A, B and C wait at point 0. The vehicle tries point 1, and is back at 300 ms. It takes A at
// 350 ms, and then D is sent.
fn back_again(loses_request: Bool) -> ScriptedSite {
  var site = ScriptedSite.new()
  site.relay = 5ms
  site.send(["A", "B", "C"])
  site.move_to(1, 100ms, loses_request: true)
  site.move_to(0, 300ms, loses_request)
  expect site.poll(350ms)?.payload == "A"
  site.send(["D"])
  site
}

test "the packets that waited are all delivered, even if the first request is lost" {
  (loses_request, timeouts) = each((true, 1), (false, 0))
  var site = back_again(loses_request)
  expect site.take_from(352ms) == ["B", "C", "D"] and site.vehicle.missed == 0
  expect site.sessions[0].counts() == Counts { arrived: 4, delivered: 4 }
  expect site.sessions[0].timeouts == timeouts
}

test "the packets that waited are forwarded when the vehicle moves on to a point that works" {
  var site = back_again(loses_request: true)
  site.move_to(2, 360ms)
  expect site.take_from(362ms) == ["B", "C", "D"] and site.vehicle.missed == 0
  expect site.sessions[0].waiting() == 0 and site.sessions[2].timeouts == 0
}

test "if the gateway never learns that a vehicle was away, it gets all that waited for it" (
  waiting: Tight,
  seed: u32,
) {
  var network = Network.new(8)
  network.run(List.filled(waiting, Step.send) + [Step.deliver_all])
  network.muted = [1, 2]

  // Point 0 can't restart, since that would lose its buffer.
  network.run(long_run(seed, faulty, 60).filter(step => step is not :restart_point(0)))
  expect network.sessions[0].counts().forwarded == 0

  network.run([:move_to(0)])
  network.settle()
  expect network.delivered.first_items(waiting) == List.filled_by(waiting, i => i + 1)
}
