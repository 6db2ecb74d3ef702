// What can happen to a `Network`, and long runs of it. A test can also take a generated list of
// steps, with a `where` to say which kinds. But those lists are mostly short, and it takes many
// steps to pile one handover on another.
import random
import roaming { Point }

pub type Nearby = Point where it <= 2
pub type Tight = Int where 1 <= it <= 4  // A capacity that soon overflows.

// Something that can happen next. A number that picks a message is taken modulo how many there are.
pub type Step =
  // Ordinary use, on wires that keep order and lose nothing.
  | send
  | poll
  | lose_reply
  | move_to(Nearby)
  | join(Nearby)  // The vehicle moves there, and polls.
  | deliver(u8)   // The oldest message on that one's wire arrives.
  | deliver_all
  // Faults, and the passing of time, which lets a pause run out.
  | deliver_twice(u8)  // It's delivered in its turn, and a copy comes later.
  | lose(u8)
  | repeat(u8)
  | overtake(u8)
  | late_poll(u8)
  | late_reply(u8)
  | restart_point(Nearby)
  | wait(u8)  // This is in milliseconds.
  | check_in
  // A restart skips this many start numbers. The vehicle has yet to poll its point.
  | restart_vehicle(Nearby, u8)
  | restart_gateway(u8)
  | resize(Nearby, Tight)

pub fn Step.is_ordinary(self) -> Bool {
  self is :send | :poll | :lose_reply | :move_to(_) | :join(_) | :deliver(_) | :deliver_all
}

// A capacity that these steps can't overflow, with a place for the packet that `Network.settle`
// sends.
pub fn room_for(steps: [Step]) -> Int { steps.count(step => step is :send) + 1 }

// How likely each of these is to follow an ordinary step.
pub data Odds {
  deliver_twice: F64 = 0.0,
  mishap: F64 = 0.0,  // A message is lost, repeated or overtaken, a point restarts, or time passes.
  late_radio: F64 = 0.0,
  restart_vehicle: F64 = 0.0,
  restart_gateway: F64 = 0.0,
  check_in: F64 = 0.0,
  resize: F64 = 0.0,
}

pub const faulty = Odds { mishap: 0.2, late_radio: 0.1 }

// This many ordinary steps, with others among them.
pub fn long_run(seed: u32, odds: Odds = Odds {}, length: Size = 150) -> List<Step> {
  var rng = random.new(seed), steps = List<Step>()
  for _ in 0..length {
    steps.push(ordinary_step(edit rng))
    pick = u8(rng.below(256))
    point = u16(rng.below(3))
    mishaps = [Step.lose(pick), :repeat(pick), :overtake(pick), :restart_point(point), :wait(pick)]
    late = [Step.late_poll(pick % 8), :late_reply(pick % 8)]
    others: List<(F64, Step)> = [
      (odds.deliver_twice, :deliver_twice(pick)),
      (odds.mishap, mishaps[rng.below(mishaps.size)]),
      (odds.late_radio, late[rng.below(late.size)]),
      (odds.restart_vehicle, :restart_vehicle(u16(rng.below(3)), 0)),
      (odds.restart_gateway, :restart_gateway(0)),
      (odds.check_in, :check_in),
      (odds.resize, :resize(u16(rng.below(3)), 1 + rng.below(4))),
    ]

    for (chance, step) in others {
      if rng.chance(chance) { steps.push(step) }
    }
  }

  steps
}

fn ordinary_step(edit rng: random.Rng) -> Step {
  match rng.below(12) {
    0..=2 => :send
    3 | 4 => :poll
    5 => if rng.chance(0.7) { :lose_reply } else { :move_to(u16(rng.below(3))) }
    6 => :join(u16(rng.below(3)))
    else => if rng.chance(0.03) { :deliver_all } else { :deliver(u8(rng.below(256))) }
  }
}
