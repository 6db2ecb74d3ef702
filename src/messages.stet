// What vehicles, access points and the gateway say to each other. The caller carries all of it.

// The gateway numbers each vehicle's packets from 1.
pub data Packet<T: Owned + Copy> { sequence: Size, payload: T }
