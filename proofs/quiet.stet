// A point with no wire doesn't keep a vehicle by answering it, and one with a wire does answer.
part of proved

pub type SessionCall =
  | answer(Poll, MonotonicTime)
  | receive(Envelope<Int>)
  | next_outgoing
  | set_capacity(Capacity)

// Says which polls get a reply, from what the caller has seen alone. A point keeps quiet from the
// poll that finds it with no packet left, `wire_timeout` or more after the visit's first, unless a
// wired message has come since that first poll. Any such message, or a new visit, ends the quiet.
pub fn replies_follow_wire(point: Point, limits: Limits, calls: [SessionCall]) -> Bool {
  claim result

  var session = Session<Int>.new(point, limits)
  var visit = no_serial, first_open = first_serial  // It has been released from those before that.
  var start: Start = 1  // The latest that a poll for this point or a wired message has named.
  var unheard_since: MonotonicTime? = none, is_quiet = false
  for call in calls {
    invariant session.point == point and session.wire_timeout_is(limits.wire_timeout)
    invariant session.is_at(visit, first_open) and session.wire_is(is_quiet, unheard_since)
    invariant session.vehicle_start() == start

    match call {
      :answer(poll, now) => {
        is_answered = session.answer(poll, now) is not none
        if poll.visit.point == point { start = max(start, poll.visit.start) }
        is_current = poll.visit.point == point
          and poll.visit.start == start
          and poll.visit.serial() >= max(visit, first_open)
        if is_current and poll.visit.serial() > visit {
          visit = poll.visit.serial()
          unheard_since = now
          is_quiet = false
        }

        is_overdue = unheard_since is some(first) and now - first >= limits.wire_timeout
        if is_current and is_overdue and session.waiting() == 0 { is_quiet = true }
        if is_answered != (is_current and not is_quiet) { return false }
      }
      :receive(envelope) => if envelope.to.point == point {
        session.receive(envelope)
        unheard_since = none
        is_quiet = false
        start = max(start, envelope.to.start)
        if envelope.message is :release(next) { start = max(start, next.start) }
        if envelope.message is :release(next)
            and first_open <= envelope.to.serial() < next.serial() {
          first_open = next.serial()
        }
      }
      :next_outgoing => _ = session.next_outgoing()
      :set_capacity(capacity) => session.set_capacity(capacity) catch _ {}
    }

    if is_quiet and session.is_serving() { return false }
  }

  true
}
