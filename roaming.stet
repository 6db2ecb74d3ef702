// Moves a vehicle between radio access points, and passes its undelivered packets along.

pub module

must only panic explicitly

import ./src/buffer
import ./src/messages

pub type Packet<T: Owned + Copy> = messages.Packet<T>
pub type Counts = buffer.Counts
