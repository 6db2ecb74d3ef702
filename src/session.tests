import ./helpers { at }
import ./messages { Message, Packet }

const here: Point = 1
const there: Point = 2

fn poll(number: Size, received: Size) -> Poll {
  Poll { visit: Visit { number, point: here }, received }
}

fn packet(sequence: Size) -> Message<Int> { :packet(Packet { sequence, payload: sequence }) }

// Gives the session a message about the visit with this number.
fn Session.hand(edit self, number: Size, take message: Message<T>) {
  @receive(Envelope { to: Visit { number, point: here }, message })
}

fn Session.hand_release(edit self, ended: Size) {
  @hand(ended, :release(Visit { number: ended + 1, point: there }))
}

fn request_for(number: Size, is_retry: Bool = false) -> Outgoing<Int> {
  :to_gateway(Request { visit: Visit { number, point: here }, is_retry })
}

fn onward(number: Size, message: Message<Int>) -> Outgoing<Int> {
  :to_point(Envelope { to: Visit { number, point: there }, message })
}

// Returns the number of the packet that answers a poll, or 0 if the reply is empty.
fn Session.offer(edit self, request: Poll, elapsed: Duration = 0s) -> Int {
  reply = @answer(request, at(elapsed)) else panic("the poll wasn't answered")
  reply.packet?.sequence else 0
}

fn Session.drain(edit self) -> List<Outgoing<T>> {
  var sent = List<Outgoing<T>>()
  while @next_outgoing() is some(outgoing) { sent.push(outgoing) }
  sent
}

// A session whose vehicle has just joined, and whose request has gone to the gateway.
fn joined(number: Size) -> Session<Int> {
  var session = Session<Int>.new(here)
  _ = session.offer(poll(number, 0))
  expect session.drain() == [request_for(number)]
  session
}

fn serving(sequences: [Int]) -> Session<Int> {
  var session = joined(1)
  session.hand(1, :end_marker)
  for sequence in sequences { session.hand(1, packet(sequence)) }
  session
}

test "a packet is offered until it's confirmed" {
  var session = serving([1, 2])
  expect session.answer(poll(1, 0), at(0s))?.has_more == true
  expect session.offer(poll(1, 0)) == 1 and session.offer(poll(1, 1)) == 2
  expect session.answer(poll(1, 1), at(0s))?.has_more == false
  expect session.offer(poll(1, 2)) == 0 and session.counts().delivered == 2
}

test "a late copy of a delivered packet isn't counted as another delivery" {
  var session = serving([1])
  _ = session.offer(poll(1, 1))
  session.hand(1, packet(1))
  expect session.counts() == Counts { arrived: 2, delivered: 1, stale: 1 }
}

test "the new point holds fresh packets back until the end marker" {
  var session = joined(2)
  session.hand(2, packet(3))
  session.hand(2, packet(1))
  expect session.offer(poll(2, 0), 49ms) == 0 and not session.is_serving()
  session.hand(2, packet(2))
  session.hand(2, :end_marker)
  for received in 0..3 {
    expect session.offer(poll(2, received), 49ms) == received + 1
  }

  expect session.is_serving() and session.timeouts == 0
}

test "a reply during a hold says that there's more, even with an empty buffer" {
  var session = joined(2)
  expect session.answer(poll(2, 0), at(49ms))?.has_more == true
  expect session.answer(poll(2, 0), at(50ms))?.has_more == false
}

test "the old point forwards what's undelivered, then an end marker, and answers no more" {
  var session = serving([1, 2, 3])
  _ = session.offer(poll(1, 1))
  session.hand_release(1)
  expect not session.is_serving() and session.answer(poll(1, 1), at(0s)) is none
  expect session.drain() == [onward(2, packet(2)), onward(2, packet(3)), onward(2, :end_marker)]

  session.hand_release(1)
  expect session.drain() == []
}

test "with no end marker the pause ends on time, and what's then too late is counted" {
  var session = joined(2)
  session.hand(2, packet(3))
  expect session.offer(poll(2, 0), 50ms) == 3 and session.timeouts == 1
  _ = session.offer(poll(2, 3), 51ms)
  session.hand(2, packet(2))
  expect session.offer(poll(2, 3), 52ms) == 0 and session.counts().stale == 1
}

test "the gateway is asked again until a marker comes" {
  var session = joined(2)
  for (elapsed, requests) in [(49ms, 0), (50ms, 1), (99ms, 0), (100ms, 1)] {
    _ = session.offer(poll(2, 0), elapsed)
    expect session.drain() == List.filled(requests, request_for(2, is_retry: true))
  }

  session.hand(2, :end_marker)
  _ = session.offer(poll(2, 0), 1s)
  expect session.drain() == [] and session.timeouts == 1
}

test "a point that's left during its hold sends its marker after the one that it waits for" {
  var session = joined(2)
  session.hand_release(2)
  expect session.drain() == []
  session.hand(2, packet(1))
  session.hand(2, :end_marker)
  expect session.drain() == [onward(3, packet(1)), onward(3, :end_marker)]
}

test "a point that's left twice sends both markers, even if only the later one reaches it" {
  var session = joined(2)
  session.hand_release(2)
  _ = session.offer(poll(4, 0))
  session.hand_release(4)
  expect session.drain() == [request_for(4)]
  session.hand(4, :end_marker)
  expect session.drain() == [onward(3, :end_marker), onward(5, :end_marker)]
}

test "a point that's left three times sends each marker once it has had its own or a later one" {
  var session = Session<Int>.new(here)
  for number in [2, 4, 6] {
    _ = session.offer(poll(number, 0))
    session.hand_release(number)
    expect session.drain() == [request_for(number)]
  }

  session.hand(4, :end_marker)
  expect session.drain() == [onward(3, :end_marker), onward(5, :end_marker)]
  session.hand(6, :end_marker)
  expect session.drain() == [onward(7, :end_marker)]
}

test "once packets come for the vehicle's return, they stay, and only the marker goes" {
  var session = serving([1])
  _ = session.offer(poll(3, 0))
  session.hand(3, packet(2))
  session.hand_release(1)
  expect session.drain() == [request_for(3), onward(2, :end_marker)]
  session.hand(3, :end_marker)
  expect session.offer(poll(3, 0)) == 1
}

test "a point that's released to a later visit of its own serves again" {
  var session = serving([1])
  _ = session.offer(poll(3, 0))
  session.hand(1, :release(Visit { number: 3, point: here }))
  for outgoing in session.drain() {
    if outgoing is :to_point(envelope) { session.receive(envelope) }
  }

  expect session.is_serving() and session.offer(poll(3, 0)) == 1
}

test "another visit's marker doesn't end the hold" {
  var session = joined(3)
  session.hand(each(1, 4), :end_marker)
  expect not session.is_serving()
}

test "a poll for another point, or from an earlier visit, gets no answer" {
  var session = joined(3)
  overheard = Poll { visit: Visit { number: 4, point: there }, received: 0 }
  expect session.answer(each(overheard, poll(1, 0)), at(0s)) is none
}

test "a point that has restarted still forwards, but doesn't send a packet round again" {
  var session = Session<Int>.new(here)
  session.hand(1, packet(1))
  session.hand_release(1)
  expect session.drain() == [onward(2, packet(1))]
  session.hand(3, packet(1))
  expect session.drain() == []
}

test "a point that hears nothing from its wire goes quiet, and asks on until a message comes" {
  var session = joined(1)
  for elapsed in [50ms, 100ms, 150ms, 199ms] { expect session.offer(poll(1, 0), elapsed) == 0 }
  expect session.is_serving() and session.drain() == [request_for(1, is_retry: true)]

  for elapsed in [200ms, 250ms] {
    expect session.answer(poll(1, 0), at(elapsed)) is none and not session.is_serving()
    expect session.drain() == [request_for(1, is_retry: true)]
  }

  session.hand(1, :end_marker)
  expect session.offer(poll(1, 0), 10s) == 0 and session.is_serving() and session.timeouts == 1
}

// A session that has gone quiet in visit 3.
fn quiet() -> Session<Int> {
  var session = joined(3)
  expect session.answer(poll(3, 5), at(200ms)) is none
  session
}

test "any wired message ends the quiet, even one about an earlier visit" {
  var session = quiet()
  session.hand(1, each(packet(1), :end_marker, :release(Visit { number: 2, point: there })))
  expect session.is_serving() and session.offer(poll(3, 5), 1h) == 0
}

test "a new visit ends the quiet, and gives the wire a whole timeout again" {
  var session = quiet()
  for elapsed in [1s, 1199ms] { expect session.offer(poll(5, 5), elapsed) == 0 }
  expect session.answer(poll(5, 5), at(1200ms)) is none
}

test "a point with no wire offers the packets left from an earlier visit before it goes quiet" {
  var session = serving([1, 2])
  _ = session.offer(poll(3, 0))
  expect session.offer(poll(3, 0), 1s) == 1 and session.offer(poll(3, 1), 1s) == 2
  expect session.answer(poll(3, 2), at(1s)) is none and session.counts().delivered == 2
}

test "a point can go quiet in the middle of a long pause, which still times out" {
  var session = Session<Int>.new(here, Limits { max_pause: 1s, wire_timeout: 10ms })
  expect session.offer(poll(1, 0)) == 0 and session.answer(poll(1, 0), at(10ms)) is none
  expect session.drain() == [request_for(1)]
  expect session.answer(poll(1, 0), at(1s)) is none and session.timeouts == 1
  expect session.drain() == [request_for(1, is_retry: true)]
}

test "once its marker has come a point checks in, with no pause, timeout or quiet" {
  var session = serving([])
  for (elapsed, requests) in [(999ms, 0), (1s, 1), (1999ms, 0), (1h, 1), (1h + 999ms, 0)] {
    expect session.answer(poll(1, 0), at(elapsed))?.has_more == false
    expect session.drain() == List.filled(requests, request_for(1))
    expect session.is_serving() and session.timeouts == 0
  }
}

test "check-ins wait for the marker, and are timed from the last retry" {
  var session = Session<Int>.new(here, Limits { check_in_interval: 10ms })
  for (elapsed, requests) in [(0ms, 1), (49ms, 0), (50ms, 1)] {
    _ = session.offer(poll(1, 0), elapsed)
    expect session.drain() == List.filled(requests, request_for(1, is_retry: elapsed > 0s))
  }

  session.hand(1, :end_marker)
  for (elapsed, requests) in [(59ms, 0), (60ms, 1)] {
    _ = session.offer(poll(1, 0), elapsed)
    expect session.drain() == List.filled(requests, request_for(1))
  }
}

test "a change of capacity neither puts off the quiet nor ends it" {
  var session = joined(1)
  expect session.offer(poll(1, 0), 100ms) == 0
  session.set_capacity(1)
  expect session.offer(poll(1, 0), 199ms) == 0 and session.answer(poll(1, 0), at(200ms)) is none
  session.set_capacity(64)
  expect session.answer(poll(1, 0), at(201ms)) is none
}

test "a change of capacity keeps what has yet to be sent, and lasts into the next visit" {
  var session = serving([1, 2])
  session.hand_release(1)
  _ = session.offer(poll(3, 0))
  session.set_capacity(2)
  expect session.drain()
    == [request_for(3), onward(2, packet(1)), onward(2, packet(2)), onward(2, :end_marker)]

  _ = session.offer(poll(5, 0))
  for sequence in 3..=5 { session.hand(5, packet(sequence)) }
  expect session.waiting() == 2 and session.counts().overflowed == 1
}

const restarted = Visit { number: 1, point: here, start: 2 }

test "any wired message that names a later start ends the service of an earlier one" {
  var session = serving([1, 2])
  session.receive(
    each(
      Envelope { to: restarted, message: packet(1) },
      Envelope<Int> { to: restarted, message: :end_marker },
      Envelope<Int> { to: Visit { number: 1, point: here }, message: :release(restarted) },
      Envelope<Int> { to: Visit { number: 0, point: here }, message: :release(restarted) },
    )
  )

  expect not session.is_serving() and session.answer(poll(each(1, 9), 0), at(0s)) is none
  expect session.counts().abandoned == 2
}

test "a later start's poll for another point changes nothing" {
  var session = serving([1])
  overheard = Poll { visit: Visit { ..restarted, point: there }, received: 0 }
  expect session.answer(overheard, at(0s)) is none and session.offer(poll(1, 0)) == 1
}

test "a restart in the middle of a handover still passes the marker on, but no packet" {
  var session = joined(2)
  next = Visit { ..restarted, point: there }
  session.hand(2, :release(next))
  session.hand(2, packet(1))
  expect session.drain() == []
  session.hand(2, :end_marker)
  expect session.drain() == [:to_point(Envelope { to: next, message: :end_marker })]
  expect session.counts() == Counts { arrived: 1, abandoned: 1 }
}
