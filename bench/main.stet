// Times the package's three kinds of work, with no simulated radio in the way.
import roaming { Envelope, Limits, Poll, Request, Route, Session, Vehicle, Visit }

const start = MonotonicTime.distant_past()

// A vehicle that hears eight neighbors, among as many points as there can be.
fn busy_vehicle() -> Vehicle {
  var vehicle = Vehicle.new(List.filled_by(1 << 16, i => u16(i)))
  for point in 0..9 { vehicle.note_scan(u16(point), i8(-60 - point), start) }
  vehicle.roam(start)
  vehicle
}

// Takes each packet from the gateway to the vehicle.
fn packets(count: Size) -> Int {
  var vehicle = busy_vehicle(), route = Route<Int>.new(), session = Session<Int>.new(0), total = 0
  for i in 0..count {
    now = start + 1us * i
    poll = vehicle.poll() else panic("the vehicle has joined")
    reply = session.answer(poll, now) else panic("it polls this point")
    if vehicle.receive(reply, -60, now) is not none { total += 1 }
    if session.next_outgoing() is some(:to_gateway(request))
        and route.switch(request) is some(marker) {
      session.receive(marker)
    }

    session.receive(route.send(i))
  }

  total
}

// Chooses a scan, takes a reading and decides whether to roam.
fn scans(count: Size) -> Int {
  var vehicle = busy_vehicle(), total = 0
  for i in 0..count {
    now = start + 1us * i
    vehicle.note_no_reply(start)
    total += vehicle.next_scan(now) else 0
    vehicle.note_scan(u16(1 + i % 8), i8(-70 + i % 5), now)
    _ = vehicle.receive(
      roaming.Reply<Int> { visit: Visit { number: 1, point: 0 }, packet: none, has_more: false },
      -60,
      now,
    )
    if vehicle.roam(now) is not none { total += 1 }
  }

  total
}

// Each handover forwards half a buffer, which has to go ahead of half a buffer of held packets.
fn handovers(count: Size) -> Int {
  half = Limits {}.capacity / 2
  var route = Route<Int>.new(), sessions = [Session<Int>.new(0), Session<Int>.new(1)]
  for number in 1..=count {
    visit = Visit { number, point: u16(number % 2) }
    _ = sessions[visit.point].answer(Poll { visit, received: max(route.sent - half, 0) }, start)
    _ = sessions[visit.point].next_outgoing()
    release: Envelope<Int> = route.switch(Request { visit, is_retry: false })
      else panic("each visit is later than the last")
    for i in 0..half { sessions[visit.point].receive(route.send(i)) }

    sessions[release.to.point].receive(release)
    while sessions[release.to.point].next_outgoing() is some(:to_point(envelope)) {
      sessions[envelope.to.point].receive(envelope)
    }

    _ = sessions[visit.point].answer(Poll { visit, received: route.sent - half }, start)
  }

  sessions.sum(session => session.counts().forwarded)
}

fn time<E>(title: Str, count: Size, work: fn(Size) -> Int fails E) fails E {
  began = Clock.monotonic()
  check = work(count)
  nanoseconds = (Clock.monotonic() - began).micros() * 1000 / count
  Console.print("{title}: {nanoseconds} ns (check {check})")
}

fn main() {
  time("a packet", 20_000_000, packets)
  time("a scan and a poll", 10_000_000, scans)
  time("a handover", 1_000_000, handovers)
}
