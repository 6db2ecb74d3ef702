// One vehicle's undelivered packets at one access point. They're kept in the order that they were
// sent, so forwarded packets go ahead of the fresh ones that were held back for them.
import ./messages { Packet, Serial, Start, no_serial }

pub type Capacity = Size where it >= 1

// What became of the packets that reached an access point.
pub data Counts {
  arrived: Size = 0,
  delivered: Size = 0,  // The vehicle confirmed these.
  forwarded: Size = 0,
  overflowed: Size = 0,  // These were dropped because the buffer was full.
  stale: Size = 0,       // These were dropped as duplicates, or as the vehicle had a later packet.
  abandoned: Size = 0,   // These were dropped because the vehicle had restarted.
}

// A capacity was refused, because it was less than the number of packets that are waiting.
pub data TooManyWaiting { waiting: Size }

TooManyWaiting is Shown {
  fn text(self) -> Text {
    "the capacity can't be less than the {@waiting} packets that are waiting"
  }
}

pub type Buffer<T: Owned + Copy> {
  pub readonly capacity: Capacity,
  // The latest start of the vehicle that's known here. The packets and serials below are all its
  // own.
  pub readonly vehicle_start: Start = 1,
  pub readonly packets: Deque<Packet<T>>,
  // The last packet that the vehicle has confirmed.
  pub readonly confirmed: Serial = no_serial,
  // The last packet that was counted as delivered here.
  last_delivered: Serial = no_serial,
  pub readonly counts: Counts = Counts {},
}
  claim @packets.size <= @capacity
  claim @counts.arrived
    == @packets.size
      + @counts.delivered
      + @counts.forwarded
      + @counts.overflowed
      + @counts.stale
      + @counts.abandoned
  claim @last_delivered <= @confirmed
  claim is_in_order(@packets.items(), @confirmed)

  // Each delivery that's counted is of a later packet than the last, so none is counted twice.
  claim every pub method except [note_start] {
    @vehicle_start == old @vehicle_start
      and @last_delivered >= old @last_delivered
      and @counts.delivered
        == old @counts.delivered + if @last_delivered > old @last_delivered { 1 } else { 0 }
  }

spec fn is_in_order<T: Owned + Copy>(packets: [Packet<T>], confirmed: Serial) -> Bool {
  every i in 0..packets.size {
    packets[i].serial() > confirmed
      and every j in 0..i { packets[j].serial() < packets[i].serial() }
  }
}

// The packets that are waiting for this start of the vehicle.
pub spec fn Buffer.packets_for(self, start: Start) -> [Packet<T>] {
  if start == @vehicle_start { @packets.items() } else { [] }
}

// Whether this buffer is `was` after a packet arrived. A new packet is kept if there's room and
// counted as an overflow if there's none, and the other packets stay as they were. Those for an
// earlier start are abandoned.
pub spec fn Buffer.has_taken(self, was: Buffer<T>, packet: Packet<T>, meant_for: Start) -> Bool {
  before = was.packets_for(@vehicle_start)
  is_new = meant_for == @vehicle_start
    and packet.serial() > @confirmed
    and every kept in before { kept.serial() != packet.serial() }
  @counts.overflowed
      == was.counts.overflowed + (if is_new and before.size == @capacity { 1 } else { 0 })
    and @counts.abandoned
      == was.counts.abandoned
        + was.packets.size
        - before.size
        + (if meant_for < @vehicle_start { 1 } else { 0 })
    and if is_new and before.size < @capacity {
      any at in 0..=before.size {
        identical(@packets.items(), before[..at] + [packet] + before[at..])
      }
    } else {
      identical(@packets.items(), before)
    }
}

// Whether this buffer is `was` without the packets up to `received`. None of them is an overflow,
// and just those for an earlier start are abandoned.
pub spec fn Buffer.has_let_go(self, was: Buffer<T>, received: Serial) -> Bool {
  before = was.packets_for(@vehicle_start)
  @counts == Counts {
    ..was.counts,
    delivered: @counts.delivered,
    stale: @counts.stale,
    abandoned: @counts.abandoned,
  }
    and @counts.abandoned == was.counts.abandoned + was.packets.size - before.size
    and @packets.size <= before.size
    and identical(@packets.items(), before[before.size - @packets.size..])
    and every i in 0..before.size - @packets.size { before[i].serial() <= received }
}

// All of the memory for this capacity is set aside here.
pub fn Buffer.new(capacity: Capacity) -> Buffer<T> {
  claim result.capacity == capacity and result.packets.size == 0 and result.counts == Counts {}
  claim result.confirmed == no_serial and result.vehicle_start == 1

  var packets = Deque<Packet<T>>()
  packets.reserve(capacity)
  Buffer { capacity, packets }
}

// Whether this buffer differs from `was` in nothing but its capacity.
pub spec fn Buffer.has_same_contents(self, was: Buffer<T>) -> Bool {
  identical(@packets.items(), was.packets.items())
    and identical(self, Buffer { ..was, capacity: @capacity, packets: @packets })
}

// Changes the number of places, unless the waiting packets wouldn't fit.
pub fn Buffer.set_capacity(edit self, capacity: Capacity) fails TooManyWaiting {
  claim fails == (capacity < old @packets.size)
  claim if succeeds { @capacity == capacity }
  claim @has_same_contents(old self)
  claim if fails or capacity == old @capacity { identical(self, old self) }

  if capacity < @packets.size { fail TooManyWaiting { waiting: @packets.size } }
  if capacity == @capacity { return }

  // The packets move to new memory, since growing the old could set aside twice what's needed.
  var packets = Deque<Packet<T>>()
  packets.reserve(capacity)
  while @packets.pop_front() is some(packet) { packets.push_back(packet) }
  @packets = packets
  @capacity = capacity
}

// Whether this buffer is `was` after hearing of a start of the vehicle.
pub spec fn Buffer.has_noted(self, was: Buffer<T>, start: Start) -> Bool {
  if start <= was.vehicle_start { return identical(self, was) }
  @vehicle_start == start
    and @packets.size == 0
    and @confirmed == no_serial
    and @counts == Counts { ..was.counts, abandoned: @counts.abandoned }
}

// Goes over to a start of the vehicle, if it's a later one, and abandons what waited for the last.
pub fn Buffer.note_start(edit self, start: Start) {
  claim @has_noted(old self, start) and @capacity == old @capacity

  if start <= @vehicle_start { return }
  @vehicle_start = start
  @counts.abandoned += @packets.size
  while @packets.size > 0 { @packets.pop_front() }  // After `clear`, a Deque grows afresh.
  @confirmed = no_serial
  @last_delivered = no_serial
}

// Keeps a packet, or counts why not. One that has been kept is never pushed out by another.
pub fn Buffer.add(edit self, take packet: Packet<T>, meant_for: Start) {
  proved require meant_for <= @vehicle_start
  claim @counts.arrived == old @counts.arrived + 1
  claim @capacity == old @capacity and @confirmed == old @confirmed
  claim @has_taken(old self, old packet, meant_for)

  serial = packet.serial()

  // A packet usually belongs at the back, so the search starts there.
  var at = @packets.size
  while at > 0 and @packets[at - 1].serial() > serial { at -= 1 }

  @counts.arrived += 1
  if meant_for < @vehicle_start {
    @counts.abandoned += 1
  } else if serial == @confirmed and @last_delivered < @confirmed {
    // The old point delivered it, and the vehicle left before saying so.
    @counts.delivered += 1
    @last_delivered = @confirmed
  } else if serial <= @confirmed or (at > 0 and @packets[at - 1].serial() == serial) {
    @counts.stale += 1
  } else if @packets.size == @capacity {
    @counts.overflowed += 1
  } else if at == @packets.size {
    @packets.push_back(packet)
  } else {
    @packets.insert(at, packet)
  }
}

// Lets go of every packet up to the last one that the vehicle has received.
pub fn Buffer.confirm(edit self, received: Serial) {
  claim @confirmed == max(old @confirmed, received)
  claim @has_let_go(old self, received)

  while @packets.size > 0 and @packets[0].serial() < received {
    @counts.stale += 1
    @packets.pop_front()
  }

  if @packets.size > 0 and @packets[0].serial() == received {
    @counts.delivered += 1
    @last_delivered = received
    @packets.pop_front()
  }

  @confirmed = max(@confirmed, received)
}

// Takes out the oldest packet, to be sent on to another access point.
pub fn Buffer.forward(edit self) -> Packet<T>? {
  claim (result is none) == (old @packets.size == 0)
  claim if result is some(oldest) {
    identical([oldest] + @packets.items(), (old @packets).items())
      and @counts == Counts { ..old @counts, forwarded: @counts.forwarded }
  }

  packet = try @packets.pop_front()
  @counts.forwarded += 1
  packet
}
