// How eagerly a vehicle roams.

// A received signal's strength, as radios report it.
pub type Dbm = i8

pub type Wait = Duration where it >= 0s

// The upper limit keeps the smoothing's arithmetic within 64 bits.
pub type Smoothing = Duration where 0s <= it <= 1h

pub type PollCount = Size where it >= 1

pub data Settings {
  // A working link is left only for a point that has been this much stronger, for all of `dwell`.
  margin_db: u8 = 6,
  dwell: Wait = 500ms,
  // Roughly how far back the smoothed signal looks. With 0s, readings are used as they come.
  smoothing: Smoothing = 200ms,
  // A neighbor that goes unheard for longer than this is forgotten, along with its lead. Unless
  // visits keep failing, a shortlisted point gets at least one scan in eight, so keep this above
  // the time that eight scans really take. A slow or busy radio spaces them further apart than
  // `scan_interval` does.
  forget_after: Wait = 500ms,
  // A link stops counting as working once every poll for `lost_after` has gone unanswered, and at
  // least `lost_polls` in a row have.
  lost_after: Wait = 60ms,
  lost_polls: PollCount = 5,
  // A visit has failed if it brought no new packet, and is left as a lost link whose silence began
  // less than `trial` after the vehicle joined. That point is then avoided for `avoid_for`.
  trial: Wait = 1s,
  avoid_for: Wait = 30s,
  // The least time between scans, while polls are being answered.
  scan_interval: Wait = 20ms,
}
