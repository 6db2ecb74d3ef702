// A session takes no more memory than was set aside for it.
import random
import roaming { Envelope, Limits, Packet, Poll, Session, Start, Visit }
import sim

fn fill(edit session: Session<Int>, start: Start) {
  for sequence in 1..=session.capacity() {
    to = Visit { number: 1, point: 0, start }
    session.receive(Envelope { to, message: :packet(Packet { sequence, payload: 0 }) })
  }
}

test "filling a buffer for later starts of the vehicle takes no more memory" {
  capacity = each(6, 32, 40, 100, 130)
  var session = Session<Int>.new(0, each(Limits { capacity }, Limits {}))
  session.set_capacity(capacity)
  for start in [Start(2), 3] {
    expect sim.bytes_allocated(() => fill(edit session, start)) == 0
  }

  expect session.waiting() == capacity and session.counts().abandoned == capacity
}

type Telling = poll | marker | release

test "learning of a restart takes no memory, whichever message tells of it" {
  var session = Session<Int>.new(0, Limits { capacity: 6 })
  fill(edit session, 2)
  visit = Visit { number: 1, point: 0, start: 3 }
  telling = each(Telling.all)
  taken = sim.bytes_allocated(() => match telling {
    :poll => _ = session.answer(Poll { visit, received: 0 }, MonotonicTime.distant_past())
    :marker => session.receive(Envelope { to: visit, message: :end_marker })
    :release =>
      session.receive(Envelope { to: Visit { ..visit, start: 2 }, message: :release(visit) })
  })

  expect taken == 0 and session.counts().abandoned == 6
}

// Stands in for the vehicle and the gateway of a session at point 0, and takes no memory itself.
data Caller {
  session: Session<Int>,
  visit: Visit = Visit { number: 1, point: 0 },
  gateway_start: Start = 1,
  sent: Size = 0,
}

type Call = send | send_early | confirm | leave | restart_vehicle | restart_gateway

fn Caller.make(edit self, call: Call) {
  match call {
    :send | :send_early => {
      @sent += 2
      sequence = if call is :send { @sent } else { max(@sent - 5, 1) }
      packet = Packet { sequence, payload: 0, gateway_start: @gateway_start }
      @session.receive(Envelope { to: @visit, message: :packet(packet) })
    }
    :confirm => @poll(@sent / 2)
    :leave => {
      @poll(0)
      next = Visit { ..@visit, number: @visit.number + 1, point: 1 }
      @session.receive(Envelope { to: @visit, message: :release(next) })
      @session.receive(Envelope { to: @visit, message: :end_marker })
      @visit.number += 2
    }
    :restart_vehicle => {
      @visit = Visit { number: 1, point: 0, start: @visit.start + 1 }
      @sent = 0
    }
    :restart_gateway => {
      @gateway_start += 1
      @sent = 0
    }
  }

  while @session.next_outgoing() is not none {}
}

fn Caller.poll(edit self, received: Size) {
  poll = Poll { visit: @visit, received, gateway_start: @gateway_start }
  _ = @session.answer(poll, MonotonicTime.distant_past())
}

test "whatever restarts, only a change of capacity takes memory" (seed: u32) {
  var rng = random.new(seed)
  var caller = Caller { session: Session<Int>.new(0, Limits { capacity: 1 + rng.below(40) }) }
  for _ in 0..300 {
    if rng.chance(0.01) {
      caller.session.set_capacity(caller.session.waiting() + 1 + rng.below(40))
    }

    call = if rng.chance(0.8) { Call.send } else { Call.all[rng.below(Call.all.size)] }
    expect sim.bytes_allocated(() => caller.make(call)) == 0
  }
}
