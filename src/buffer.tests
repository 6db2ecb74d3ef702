import sim

fn filled(capacity: Capacity, sequences: [Int]) -> Buffer<Int> {
  var buffer = Buffer<Int>.new(capacity)
  for sequence in sequences {
    buffer.add(Packet { sequence, payload: sequence * 10 }, meant_for: 1)
  }

  buffer
}

fn sequences_in(buffer: Buffer<Int>) -> List<Int> {
  List.filled_by(buffer.packets.size, i => Int(buffer.packets[i].sequence))
}

test "forwarded packets go ahead of fresh ones" {
  expect sequences_in(filled(8, [4, 5, 1, 2, 6, 3])) == [1, 2, 3, 4, 5, 6]
}

test "a full buffer drops what arrives, and counts it" {
  buffer = filled(2, [4, 5, 6, 1])
  expect sequences_in(buffer) == [4, 5]
  expect buffer.counts == Counts { arrived: 4, overflowed: 2 }
}

test "a packet that the vehicle already has takes no room, and isn't an overflow" {
  var buffer = filled(1, [6])
  buffer.confirm(Serial { start: 1, number: 5 })
  buffer.add(Packet { sequence: 5, payload: 50 }, meant_for: 1)
  expect buffer.counts == Counts { arrived: 2, delivered: 1 }
}

test "an earlier gateway's packets go first, until the vehicle has had a later one" {
  var buffer = Buffer<Int>.new(4)
  buffer.add(Packet { sequence: 1, payload: 0, gateway_start: 2 }, meant_for: 1)
  for sequence in [7, 1] { buffer.add(Packet { sequence, payload: 0 }, meant_for: 1) }
  expect sequences_in(buffer) == [1, 7, 1] and buffer.forward()?.gateway_start == 1

  buffer.confirm(Serial { start: 2, number: 1 })
  buffer.add(Packet { sequence: 8, payload: 0 }, meant_for: 1)
  expect buffer.counts == Counts { arrived: 4, delivered: 1, forwarded: 1, stale: 2 }
}

test "a buffer shrinks as far as its waiting packets, and no further" {
  var buffer = filled(8, [1, 2, 3])
  expect buffer.set_capacity(2) fails TooManyWaiting { waiting: 3 }
  expect buffer == filled(8, [1, 2, 3])
  buffer.set_capacity(3)
  expect buffer == filled(3, [1, 2, 3])
}

test "a change sets aside what a new buffer would, and filling it takes no more" {
  capacity = each(2, 99, 101, 1000)
  var buffer = filled(100, [1, 2]), fresh = filled(1, [])
  expect sim.bytes_allocated(() => buffer.set_capacity(capacity))
    == sim.bytes_allocated(() => { fresh = Buffer<Int>.new(capacity) })

  taken_later = sim.bytes_allocated(() => {
    buffer.set_capacity(capacity)
    for sequence in 3..=capacity { buffer.add(Packet { sequence, payload: 0 }, meant_for: 1) }
  })

  expect taken_later == 0 and buffer.packets.size == fresh.capacity
}

type Small = Int where 1 <= it <= 12
type Step = add(Small) | confirm(Small) | forward | set_capacity(Small)

test "it agrees with a plain list" (first_capacity: Small, steps: List<Step>) {
  var capacity = first_capacity, delivered = Set<Int>()
  var buffer = Buffer<Int>.new(capacity), kept = List<Int>(), confirmed = 0, counts = Counts {}
  for step in steps {
    match step {
      :add(sequence) => {
        buffer.add(Packet { sequence, payload: sequence * 10 }, meant_for: 1)
        counts.arrived += 1
        if kept.has(sequence) { counts.stale += 1 } else { kept.push(sequence) }
      }
      :confirm(received) => {
        buffer.confirm(Serial { start: 1, number: received })
        confirmed = max(confirmed, received)
      }
      :forward => {
        oldest = kept.min()
        expect buffer.forward()?.payload == oldest.map(sequence => sequence * 10)
        if oldest is not none { counts.forwarded += 1 }
        kept.retain(sequence => sequence != oldest)
      }
      :set_capacity(places) => if kept.size <= places {
        buffer.set_capacity(places)
        capacity = places
      } else {
        expect buffer.set_capacity(places) fails TooManyWaiting { waiting: kept.size }
      }
    }

    // However many copies of a packet come, the vehicle has had it once.
    for sequence in kept.filter(sequence => sequence <= confirmed) {
      if sequence < confirmed or delivered.has(sequence) {
        counts.stale += 1
      } else {
        delivered.add(sequence)
      }
    }

    counts.delivered = delivered.size
    kept.retain(sequence => sequence > confirmed)
    if kept.size > capacity {
      _ = kept.pop()
      counts.overflowed += 1
    }

    expect sequences_in(buffer) == kept.sorted() and buffer.counts == counts
    expect buffer.capacity == capacity
  }
}
