// A session takes no more memory than was set aside for it.
import roaming { Envelope, Limits, Packet, Session, Start, Visit }
import sim

fn fill(edit session: Session<Int>, start: Start) {
  for sequence in 1..=session.capacity() {
    to = Visit { number: 1, point: 0, start }
    session.receive(Envelope { to, message: :packet(Packet { sequence, payload: 0 }) })
  }
}

test "filling a buffer for later starts of the vehicle takes no more memory" {
  capacity = each(6, 32, 40, 100, 130)
  var session = Session<Int>.new(0, each(Limits { capacity }, Limits {}))
  session.set_capacity(capacity)
  for start in [Start(2), 3] {
    expect sim.bytes_allocated(() => fill(edit session, start)) == 0
  }

  expect session.waiting() == capacity and session.counts().abandoned == capacity
}

type Telling = poll | marker | release

test "learning of a restart takes no memory, whichever message tells of it" {
  var session = Session<Int>.new(0, Limits { capacity: 6 })
  fill(edit session, 2)
  visit = Visit { number: 1, point: 0, start: 3 }
  telling = each(Telling.all)
  taken = sim.bytes_allocated(() => match telling {
    :poll => _ = session.answer(roaming.Poll { visit, received: 0 }, MonotonicTime.distant_past())
    :marker => session.receive(Envelope { to: visit, message: :end_marker })
    :release =>
      session.receive(Envelope { to: Visit { ..visit, start: 2 }, message: :release(visit) })
  })

  expect taken == 0 and session.counts().abandoned == 6
}
