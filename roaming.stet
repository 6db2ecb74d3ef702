// Moves a vehicle between radio access points, and passes its undelivered packets along.

pub module

must only panic explicitly

import ./src/buffer
import ./src/messages
import ./src/route
import ./src/session
import ./src/settings
import ./src/vehicle

// On each vehicle.
pub type Vehicle = vehicle.Vehicle
pub type Handover = vehicle.Handover
pub type Reason = vehicle.Reason
pub type Settings = settings.Settings
pub type Dbm = settings.Dbm
pub type Wait = settings.Wait
pub type Smoothing = settings.Smoothing
pub type PollCount = settings.PollCount

// At the gateway, one for each vehicle.
pub type Route<T: Owned + Copy> = route.Route<T>
pub type NotAttached = route.NotAttached

// At each access point, one for each vehicle.
pub type Session<T: Owned + Copy> = session.Session<T>
pub type Limits = session.Limits
pub type Capacity = buffer.Capacity
pub type Counts = buffer.Counts
pub type TooManyWaiting = buffer.TooManyWaiting

// What the caller carries between them.
pub type Point = messages.Point
pub type Start = messages.Start
pub type Serial = messages.Serial
pub type Visit = messages.Visit
pub type Packet<T: Owned + Copy> = messages.Packet<T>
pub type Poll = messages.Poll
pub type Reply<T: Owned + Copy> = messages.Reply<T>
pub type Message<T: Owned + Copy> = messages.Message<T>
pub type Envelope<T: Owned + Copy> = messages.Envelope<T>
pub type Request = messages.Request
pub type Outgoing<T: Owned + Copy> = messages.Outgoing<T>
