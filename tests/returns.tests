// A vehicle comes back to its point from one with no wire, so the gateway never knew that it left.
import roaming { Counts }
import ./helpers/scripted_site { ScriptedSite }

// What the vehicle takes when it polls every 2 ms, for 40 ms.
fn ScriptedSite.take_from(edit self, first: Duration) -> List<Text> {
  List.filled_by(20, i => first + 2ms * i).filter_map(time => @poll(time)?.payload)
}

// A, B and C wait at point 0. The vehicle tries point 1, and is back at 300 ms. It takes A at
// 350 ms, and then D is sent.
fn back_again(loses_request: Bool) -> ScriptedSite {
  var site = ScriptedSite.new()
  site.relay = 5ms
  site.send(["A", "B", "C"])
  site.move_to(1, 100ms, loses_request: true)
  site.move_to(0, 300ms, loses_request)
  expect site.poll(350ms)?.payload == "A"
  site.send(["D"])
  site
}

test "the packets that waited are all delivered, even if the first request is lost" {
  (loses_request, timeouts) = each((true, 1), (false, 0))
  var site = back_again(loses_request)
  expect site.take_from(352ms) == ["B", "C", "D"] and site.vehicle.missed == 0
  expect site.sessions[0].counts() == Counts { arrived: 4, delivered: 4 }
  expect site.sessions[0].timeouts == timeouts
}

test "the packets that waited are forwarded when the vehicle moves on to a point that works" {
  var site = back_again(loses_request: true)
  site.move_to(2, 360ms)
  expect site.take_from(362ms) == ["B", "C", "D"] and site.vehicle.missed == 0
  expect site.sessions[0].waiting() == 0 and site.sessions[2].timeouts == 0
}
