// An access point's side of a handover.
//
// The new point hears a poll, starts to hold packets back, and asks the gateway to switch. The
// gateway releases the old point, which forwards what it still has and then an end marker. That
// ends the hold.
import ./buffer { Buffer, Capacity, Counts, TooManyWaiting }
import ./messages {
  Envelope, Outgoing, Packet, Point, Poll, Reply, Request, Serial, Start, Visit, first_serial,
  no_serial,
}
import ./queue { Queue }
import ./settings { Wait }

pub data Limits {
  capacity: Capacity = 32,  // Queued, held and forwarded packets all share this many places.
  // How long fresh packets may be held back for the end marker. That takes three wired hops, or
  // more after quick handovers, and forwarded packets that come later may be dropped.
  max_pause: Duration = 50ms,
  // How long a visit may go with no wired message before the point stops answering its polls. Set
  // this above a handover's wired hops, and below the vehicle's `trial`.
  wire_timeout: Wait = 200ms,
  // How often a polled point reminds the gateway where the vehicle is, in case the gateway has
  // restarted.
  check_in_interval: Duration = 1s,
} where max_pause > 0s and check_in_interval > 0s

// A visit that's over, and the visit that the gateway moved on to.
data Release { ended: Serial, next: Visit }

// Whether a wired message has come since the visit's first poll. If none has, this holds the time
// of that poll, until the point gives up on its wire and keeps quiet.
type Wire = heard | unheard(MonotonicTime) | given_up

// What one access point keeps for one vehicle.
pub type Session<T: Owned + Copy> {
  pub readonly point: Point,
  max_pause: Duration,
  wire_timeout: Wait,
  check_in_interval: Duration,
  buffer: Buffer<T>,
  visit: Serial = no_serial,   // The vehicle's latest visit here.
  routed: Serial = no_serial,  // The latest visit that a wired message was addressed to.
  marked: Serial = no_serial,  // The latest visit whose end marker has come.
  is_holding: Bool = false,
  wire: Wire = :heard,
  // When the session last decided to ask the gateway. During a hold, that's when the hold began.
  asked_at: MonotonicTime = MonotonicTime.distant_past(),
  request: Request? = none,  // One that has yet to be sent.
  release: Release? = none,  // The latest one.
  // The releases whose end markers haven't been sent, oldest first. There's more than one only if
  // the vehicle has come and gone again while the first was waiting for the marker before it. A
  // `Deque` would take memory for the first one, in the middle of a handover, and unlike the buffer
  // this has no capacity to set aside.
  owed: Queue<Release> = Queue<Release>.new(),
  // How many pauses were ended by `max_pause`, and not by an end marker.
  pub readonly timeouts: Size = 0,
}
  claim every pub method {
    @point == old @point
      and @max_pause == old @max_pause
      and @wire_timeout == old @wire_timeout
      and @check_in_interval == old @check_in_interval
  }
  claim every pub method except [set_capacity] { @buffer.capacity == old @buffer.capacity }
  claim every pub method except [answer] {
    @buffer.confirmed
        == (if @buffer.vehicle_start == old @buffer.vehicle_start {
          old @buffer.confirmed
        } else {
          no_serial
        })
      and @visit == old @visit
      and @timeouts == old @timeouts
  }
  claim every pub method except [next_outgoing] {
    @buffer.counts.forwarded == old @buffer.counts.forwarded
  }
  claim every pub method except [receive] {
    @buffer.counts.arrived == old @buffer.counts.arrived
      and @buffer.counts.overflowed == old @buffer.counts.overflowed
  }
  claim every pub method except [receive] {
    @release == old @release and @routed == old @routed and @marked == old @marked
  }
  claim every pub method except [answer, next_outgoing] { @request == old @request }
  claim every pub method except [receive, next_outgoing] { @owed.items() == (old @owed).items() }
  claim every pub method except [answer, receive] {
    @wire == old @wire and @buffer.vehicle_start == old @buffer.vehicle_start
  }
  claim if @wire is :given_up { @buffer.packets.size == 0 }  // Keeping quiet holds no packet back.
  claim if @marked == @visit { @wire is :heard }  // So no unanswered check-in makes it go quiet.
  claim @marked <= @visit
  claim @visit.start <= @buffer.vehicle_start
  claim if @buffer.packets.size > 0 { @routed.start == @buffer.vehicle_start }
  claim @routed.start <= @buffer.vehicle_start
  claim if @release is some(release) {
    release.ended < release.next.serial() and release.next.start <= @buffer.vehicle_start
  }
  claim every owed in @owed.items() {
    @release is some(latest)
      and owed.ended <= latest.ended
      and owed.next.serial() <= latest.next.serial()
      and (owed == latest or owed.next.serial() <= @routed)
  }
  claim if @request is some(request) {
    request.visit == Visit { number: @visit.number, point: @point, start: @visit.start }
      and @visit > no_serial
      and if request.is_retry { not @is_holding and @timeouts > 0 }
  }
  claim if @is_holding { @marked < @visit }
  claim if not @is_holding and @timeouts == 0 { @marked == @visit }

pub fn Session.new(point: Point, limits: Limits = Limits {}) -> Session<T> {
  claim result.buffer.capacity == limits.capacity and result.max_pause == limits.max_pause
  claim result.buffer.confirmed == no_serial and result.buffer.counts == Counts {}
  claim result.visit == no_serial
    and result.routed == no_serial
    and result.buffer.vehicle_start == 1
  claim result.timeouts == 0 and result.release is none
  claim result.wire_timeout == limits.wire_timeout and result.wire is :heard
  claim result.check_in_interval == limits.check_in_interval

  Session {
    point,
    max_pause: limits.max_pause,
    wire_timeout: limits.wire_timeout,
    check_in_interval: limits.check_in_interval,
    buffer: Buffer<T>.new(limits.capacity),
  }
}

pub fn Session.counts(self) -> Counts { @buffer.counts }

// How many packets are in the buffer.
pub fn Session.waiting(self) -> Size { @buffer.packets.size }

// How many packets the buffer has room for, including those that are in it.
pub fn Session.capacity(self) -> Capacity { @buffer.capacity }

// Changes the capacity at once, and sets aside or frees the memory. If more packets are waiting
// than would fit, it fails and changes nothing. It adds nothing for `next_outgoing`.
pub fn Session.set_capacity(edit self, capacity: Capacity) fails TooManyWaiting {
  claim fails == (capacity < (old self).waiting())
  claim if succeeds { @capacity() == capacity and @buffer.capacity == capacity }
  claim if fails or capacity == (old self).capacity() { identical(self, old self) }

  // No packet, count, visit, pause, timer or unsent message is touched.
  claim @buffer.has_same_contents(old @buffer)
  claim identical(self, Session { ..old self, buffer: @buffer })

  @buffer.set_capacity(capacity)
}

// Whether this point is ready to give the vehicle its packets.
pub fn Session.is_serving(self) -> Bool {
  @visit > no_serial
    and @visit.start == @buffer.vehicle_start
    and not @is_holding
    and not @has_left()
    and @wire is not :given_up
}

fn Session.has_left(self) -> Bool { @release is some(release) and release.next.serial() > @visit }

// The earliest visit that the gateway hasn't said is over.
fn Session.first_open_visit(self) -> Serial { @release?.next.serial() else first_serial }

// Whether a poll is for this point, and not from a visit that it knows to be over.
fn Session.accepts(self, visit: Visit) -> Bool {
  visit.point == @point
    and visit.start >= @buffer.vehicle_start
    and visit.serial() >= max(@visit, @first_open_visit())
}

// Answers a poll, or returns none if this point should keep quiet. The same packet is offered until
// a poll confirms it. Even with no reply, there may be something for `next_outgoing`.
pub fn Session.answer(edit self, poll: Poll, now: MonotonicTime) -> Reply<T>? {
  spec is_current = poll.visit.point == old @point
    and poll.visit.start >= old @buffer.vehicle_start
    and poll.visit.serial() >= max(old @visit, first_serial)
    and not (old @release is some(release) and release.next.serial() > poll.visit.serial())
  spec is_new_visit = poll.visit.serial() > old @visit
  spec is_overdue =
    not is_new_visit and old @marked < old @visit and now - old @asked_at >= old @max_pause
  spec is_check_in =
    not is_new_visit and old @marked == old @visit and now - old @asked_at >= old @check_in_interval

  // Only the point that was polled answers, and not once it has been told that the visit is over.
  claim (result is not none) == (is_current and @wire is not :given_up)

  // Nothing that's left from an earlier start keeps a later one from joining.
  claim if poll.visit.point == @point and poll.visit.start > old @buffer.vehicle_start {
    is_current and is_new_visit
  }

  // Each visit gives the wire `wire_timeout` to be heard from, and longer while packets are left.
  spec wire = if is_new_visit { Wire.unheard(now) } else { old @wire }
  claim if is_current {
    @wire
      == if wire is :unheard(since) and now - since >= @wire_timeout and @buffer.packets.size == 0 {
        :given_up
      } else {
        wire
      }
  }

  // A pause is timed from the visit's first poll, and lasts no longer than its limit. Nothing but
  // that limit or the end marker cuts it short.
  claim if is_current {
    @is_holding == (is_new_visit or (old @is_holding and now - old @asked_at < @max_pause))
  }

  // The gateway is asked at the start of a visit, and again each time that its marker is overdue or
  // a check-in is due. A pause that ends with no marker is one timeout, and nothing else is.
  claim if is_current {
    @visit == poll.visit.serial()
      and @timeouts == old @timeouts + (if old @is_holding and is_overdue { 1 } else { 0 })
      and if is_new_visit or is_overdue or is_check_in {
        @asked_at == now and @request == Request { visit: poll.visit, is_retry: is_overdue }
      } else {
        @asked_at == old @asked_at and @request == old @request
      }
  }

  // Outside a pause, the vehicle is offered the oldest packet that it hasn't had.
  claim if result is some(reply) {
    reply.visit == poll.visit
      and if @is_holding or @buffer.packets.size == 0 {
        reply.packet is none
      } else {
        reply.packet is some(packet)
          and identical(packet, @buffer.packets.items()[0])
          and packet.serial() > poll.confirmed()
      }
  }

  // A point that answers is either in a pause or says that it's serving, so no packet ever comes
  // from one that says it isn't.
  claim if result is not none { @is_serving() == not @is_holding }

  // A vehicle scans when it's told that nothing more waits, and that would lengthen a pause.
  claim if result is some(reply) { reply.has_more == (@is_holding or @buffer.packets.size > 1) }

  claim if is_current {
    @buffer.vehicle_start == poll.visit.start
      and @buffer.confirmed
        == (if poll.visit.start == old @buffer.vehicle_start {
          max(old @buffer.confirmed, poll.confirmed())
        } else {
          poll.confirmed()
        })
      and @buffer.has_let_go(old @buffer, poll.confirmed())
  }

  claim if not is_current { identical(self, old self) }

  if not @accepts(poll.visit) { return none }

  if poll.visit.serial() > @visit {
    @begin_visit(poll.visit, now)
  } else if @is_marker_overdue(now) {
    @time_out_pause()

    // It may be the request that was lost, and then no packet would ever come here.
    @ask_gateway(now, is_retry: true)
  } else if @is_check_in_due(now) {
    // A gateway that has restarted can't send until it's told where the vehicle is.
    @ask_gateway(now, is_retry: false)
  }

  @buffer.confirm(poll.confirmed())

  // Replies would keep the vehicle at a point whose wire may be cut.
  if @should_go_quiet(now) { @wire = :given_up }
  if @wire is :given_up { none } else { @reply(poll.visit) }
}

// A visit begins with a pause, and with a wire that has yet to be heard from.
fn Session.begin_visit(edit self, visit: Visit, now: MonotonicTime) {
  proved require visit.serial() > @visit and visit.start >= @buffer.vehicle_start

  @buffer.note_start(visit.start)
  @visit = visit.serial()
  @is_holding = true
  @wire = :unheard(now)
  @request = none  // One that's unsent is for a visit that's over.
  @ask_gateway(now, is_retry: false)
}

// Asks for the latest visit's packets. The next retry or check-in is timed from here.
fn Session.ask_gateway(edit self, now: MonotonicTime, is_retry: Bool) {
  proved require @visit > no_serial and if is_retry { not @is_holding and @timeouts > 0 }

  visit = Visit { number: @visit.number, point: @point, start: @visit.start }
  @asked_at = now
  @request = Request { visit, is_retry }
}

fn Session.is_marker_overdue(self, now: MonotonicTime) -> Bool {
  @marked < @visit and now - @asked_at >= @max_pause
}

// A marker can be overdue again and again, but its pause ends only once.
fn Session.time_out_pause(edit self) {
  if @is_holding { @timeouts += 1 }
  @is_holding = false
}

fn Session.is_check_in_due(self, now: MonotonicTime) -> Bool {
  @marked == @visit and now - @asked_at >= @check_in_interval
}

fn Session.should_go_quiet(self, now: MonotonicTime) -> Bool {
  @wire is :unheard(since) and now - since >= @wire_timeout and @waiting() == 0
}

fn Session.reply(self, visit: Visit) -> Reply<T> {
  if @is_holding { return Reply { visit, packet: none, has_more: true } }
  Reply { visit, packet: @buffer.packets.first(), has_more: @waiting() > 1 }
}

// Takes a message from the gateway or from another access point.
pub fn Session.receive(edit self, take envelope: Envelope<T>) {
  require envelope.to.point == @point

  // Only this visit's end marker ends a pause, and no message starts or lengthens one.
  claim @is_holding
    == (old @is_holding
      and not (old envelope.message is :end_marker and old envelope.to.serial() == @visit))
  claim @asked_at == old @asked_at and @wire is :heard
  claim @buffer.counts.arrived
    == old @buffer.counts.arrived + if old envelope.message is :packet(_) { 1 } else { 0 }

  // Any message tells of the latest start of the vehicle that it names.
  spec named =
    max(old envelope.to.start, if old envelope.message is :release(next) { next.start } else { 1 })
  claim @buffer.vehicle_start == max(old @buffer.vehicle_start, named)
  claim if old envelope.message is :packet(packet) {
    @buffer.has_taken(old @buffer, packet, old envelope.to.start)
  } else {
    @buffer.has_noted(old @buffer, named)
  }

  // The vehicle only counts as back once a message has come for that visit, and a marker counts for
  // any visit that has begun here.
  claim @routed == max(old @routed, old envelope.to.serial())
  claim @marked
    == if old envelope.message is :end_marker and old envelope.to.serial() <= @visit {
      max(old @marked, old envelope.to.serial())
    } else {
      old @marked
    }

  // Each new release is owed a marker, and doesn't displace one that's owed already.
  spec first_open = old @release?.next.serial() else first_serial
  claim if old envelope.message is :release(next)
      and first_open <= old envelope.to.serial() < next.serial() {
    @release == Release { ended: old envelope.to.serial(), next }
      and @owed.items() == (old @owed).items() + [Release { ended: old envelope.to.serial(), next }]
  } else {
    @release == old @release and @owed.items() == (old @owed).items()
  }

  @wire = :heard
  visit = envelope.to.serial()
  @routed = max(@routed, visit)
  @buffer.note_start(latest_start(envelope))

  // An earlier start's releases and markers still count, as a later one's marker may wait for them.
  match take envelope.message {
    :packet(packet) => @buffer.add(packet, visit.start)
    :release(next) => @note_release(Release { ended: visit, next })
    :end_marker => @note_marker(visit)
  }
}

// The latest start of the vehicle that an envelope names. A release names two visits.
fn latest_start<T: Owned + Copy>(envelope: Envelope<T>) -> Start {
  if envelope.message is :release(next) { return max(envelope.to.start, next.start) }
  envelope.to.start
}

// A release is ignored if it's a repeat, or a later one has overtaken it.
fn Session.note_release(edit self, release: Release) {
  proved require release.ended <= @routed and release.next.start <= @buffer.vehicle_start

  if @first_open_visit() <= release.ended < release.next.serial() {
    @release = release
    @owed.push_back(release)
  }
}

// An earlier visit's marker lets this point send its own. Only the latest visit's ends the pause.
fn Session.note_marker(edit self, visit: Serial) {
  proved require @wire is :heard

  if @marked < visit <= @visit {
    @marked = visit
    if visit == @visit { @is_holding = false }
  }
}

// Returns the next thing to send over the wired network. After each `answer` or `receive`, call
// this until it returns none.
pub fn Session.next_outgoing(edit self) -> Outgoing<T>? {
  spec before = (old @buffer.packets).items()

  // A packet leaves the buffer only by being forwarded, oldest first, to the start that it's for.
  claim if result is some(:to_point(envelope)) and envelope.message is :packet(packet) {
    identical([packet] + @buffer.packets.items(), before)
      and envelope.to.start == @buffer.vehicle_start
  } else {
    identical(@buffer.packets.items(), before)
  }

  // It stays unless the last that the point has heard is that the vehicle went to another one. Sent
  // to this very point, it could be overtaken or lost on the wire.
  claim if @waiting() < before.size {
    @release is some(release) and release.next.point != @point and release.next.serial() > @routed
  }

  // By the time that it sends an end marker, the point has stopped serving and has nothing left to
  // forward, unless the vehicle has come back since.
  claim if result is some(:to_point(envelope)) and envelope.message is :end_marker {
    (not @is_serving() or @visit >= envelope.to.serial())
      and (before.size == 0 or @routed >= envelope.to.serial() or envelope.to.point == @point)
  }

  claim @is_holding == old @is_holding and @asked_at == old @asked_at

  // A request goes out once, so it can't keep the packets and markers behind it from going.
  claim @request is none
  claim old @request == if result is some(:to_gateway(request)) { request } else { none }

  // Packets go where the gateway last said that the vehicle went, and each release gets its own
  // marker, in turn.
  claim if result is some(:to_point(envelope)) and envelope.message is not :packet(_) {
    envelope.message is :end_marker
      and envelope.to == (old @owed).items().first()?.next
      and @owed.items() == (old @owed).items()[1..]
  } else {
    @owed.items() == (old @owed).items()
      and if result is some(:to_point(envelope)) { envelope.to == @release?.next }
  }

  // A point that has been released doesn't fall silent while it has packets to forward, unless the
  // vehicle is back, or while it has a marker to send, unless that waits for the one before.
  claim if result is none and @release is some(release) {
    (before.size == 0 or @routed >= release.next.serial() or release.next.point == @point)
      and if @owed.items().first() is some(oldest) { @marked < oldest.ended }
  }

  if @request.take() is some(request) { return :to_gateway(request) }

  to = try @release?.next

  // Packets only move on to later visits at other points, so they can't go round in a circle. This
  // mustn't go by `visit`: if the vehicle was back so briefly that the gateway never knew, no
  // release will come for that visit, and packets that were kept for it would be stranded.
  if to.point != @point and to.serial() > @routed and @buffer.forward() is some(packet) {
    return :to_point(Envelope { to, message: :packet(packet) })
  }

  // After two quick handovers, packets from the point before this one may still be on their way
  // here. Our marker has to follow those too, so it waits for theirs.
  if @owed.first() is some(oldest) and @marked >= oldest.ended {
    marker = Envelope<T> { to: oldest.next, message: :end_marker }
    @owed.pop_front()
    return :to_point(marker)
  }

  none
}

// These are for the laws in proofs/.

pub spec fn Session.wire_timeout_is(self, timeout: Duration) -> Bool { @wire_timeout == timeout }

pub spec fn Session.packets(self) -> [Packet<T>] { @buffer.packets.items() }

// The latest start of the vehicle that the point has heard of.
pub spec fn Session.vehicle_start(self) -> Start { @buffer.vehicle_start }

// Whether this is the latest visit here, and the point has been released from those before
// `first_open`.
pub spec fn Session.is_at(self, visit: Serial, first_open: Serial) -> Bool {
  @visit == visit and (@release?.next.serial() else first_serial) == first_open
}

// Whether the point has given up on its wire, or else has waited for it since this time, if any.
pub spec fn Session.wire_is(self, has_given_up: Bool, unheard_since: MonotonicTime?) -> Bool {
  match @wire {
    :heard => not has_given_up and unheard_since is none
    :unheard(since) => not has_given_up and unheard_since == since
    :given_up => has_given_up
  }
}

// The latest visit whose end marker has come here.
pub spec fn Session.last_marked(self) -> Serial { @marked }

// The latest visit that this point has been released from.
pub spec fn Session.last_released(self) -> Serial { @release?.ended else no_serial }

// For each marker that's owed, the visit that ended here and the one that the marker is for.
pub spec fn Session.owed_markers(self) -> [(Serial, Visit)] {
  @owed.items().map(release => (release.ended, release.next))
}

// Whether this point is serving a visit from `first` on, and has had that visit's end marker.
pub spec fn Session.is_ready_since(self, first: Serial) -> Bool {
  @is_serving() and @marked == @visit and @visit >= first
}
