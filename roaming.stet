// Moves a vehicle between radio access points, and passes its undelivered packets along.

pub module

must only panic explicitly

import ./src/buffer
import ./src/messages
import ./src/route

// At the gateway, one for each vehicle.
pub type Route<T: Owned + Copy> = route.Route<T>
pub type NotAttached = route.NotAttached

pub type Counts = buffer.Counts

// What the caller carries between them.
pub type Point = messages.Point
pub type Visit = messages.Visit
pub type Packet<T: Owned + Copy> = messages.Packet<T>
pub type Release = messages.Release
pub type Message<T: Owned + Copy> = messages.Message<T>
pub type Envelope<T: Owned + Copy> = messages.Envelope<T>
