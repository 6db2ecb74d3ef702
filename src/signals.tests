import ./helpers { at }

const unsmoothed = Settings { smoothing: 0s }

// Point 0 serves, at -70 dBm.
fn served(settings: Settings) -> Signals {
  var signals = Signals.new(settings)
  signals.serve_from(Track { point: 0, level: -70 * one_db, heard_at: at(0s) })
  signals
}

// Gives point 1 a reading every 100 ms, and returns when it first became the challenger.
fn first_challenge(settings: Settings, readings: [Dbm]) -> Duration? {
  var signals = served(settings)
  for i, reading in readings {
    signals.hear(1, reading, at(100ms * i))
    if signals.challenger(at(100ms * i)) is not none { return 100ms * i }
  }

  none
}

test smoothed {
  -80_000_000, -60, 50ms, 200ms  => -75_000_000
  -60_000_000, -80, 50ms, 200ms  => -65_000_000
  -80_000_000, -60, 0s, 200ms    => -80_000_000
  -80_000_000, -60, 9000h, 200ms => -60_000_000
  -80_000_000, -60, 0s, 0s       => -60_000_000
  -128_000_000, 127, 30m, 1h     => -500_000
}

test "a steady signal is reached, however often it's read" {
  gap = each(10us, 1ms, 150ms)
  var level: Level = -90 * one_db
  for _ in 0..2s / gap { level = smoothed(level, -50, gap, 200ms) }
  expect (level + 50 * one_db).abs() < one_db / 10
}

test "the serving point's readings are smoothed" {
  var signals = served(Settings {})
  signals.hear(0, -90, at(50ms))
  expect signals.serving?.level == -75 * one_db
  signals.hear(0, -55, at(150ms))
  expect signals.serving?.level == -65 * one_db
}

test "a neighbor's first reading is taken as it is, and later ones are smoothed" {
  var signals = served(Settings {})
  signals.hear(1, -80, at(0s))
  expect signals.neighbors[0].level == -80 * one_db
  signals.hear(1, -60, at(50ms))
  expect signals.neighbors[0].level == -75 * one_db
  signals.hear(1, -85, at(150ms))
  expect signals.neighbors[0].level == -80 * one_db
}

// With no dwell, only the smoothing stands between one odd reading and a handover.
test "one short fade or glint makes no challenger" {
  var signals = served(Settings { dwell: 0s })
  (serving, neighbor) = each((Dbm(-90), Dbm(-70)), (Dbm(-70), Dbm(-50)))
  signals.hear(1, -70, at(0s))
  signals.hear(0, serving, at(20ms))
  signals.hear(1, neighbor, at(20ms))
  expect signals.challenger(at(20ms)) is none
}

test "a point has to lead by the whole margin for the whole dwell" {
  expect first_challenge(unsmoothed, [-64; 20]) == 500ms
  expect first_challenge(unsmoothed, [-65; 20]) is none
}

test "a dip starts the wait again" {
  readings: [Dbm; 11] = [-60, -60, -60, -60, -65, -60, -60, -60, -60, -60, -60]
  expect first_challenge(unsmoothed, readings) == 1s
}

test "a glint between two stacks is no challenge" {
  var readings = [Dbm(-70); 20]
  readings[each(0, 5)] = -20
  expect first_challenge(Settings {}, readings) is none
}

test "a tie is no lead, even with no margin" {
  expect first_challenge(Settings { margin_db: 0, dwell: 0s }, [-70; 5]) is none
}

test "a lead is broken by the serving point, a failed scan or a long gap" {
  var signals = served(unsmoothed)
  signals.hear(1, -60, at(0s))
  cause = each("nothing", "recovery", "failed scan", "gap")
  if cause == "recovery" {
    signals.hear(0, -60, at(100ms))
    signals.hear(0, -70, at(200ms))
  }

  if cause == "failed scan" { signals.forget(1) }
  now = at(if cause == "gap" { 501ms } else { 500ms })
  signals.hear(1, -60, now)
  expect (signals.challenger(now) is not none) == (cause == "nothing")
}

test "a lead needs recent readings at both of its ends" {
  var signals = served(unsmoothed)
  signals.hear(1, -60, at(0s))
  expect signals.challenger(at(500ms)) is none
  signals.hear(1, -60, at(500ms))
  expect signals.challenger(at(1s))?.point == 1 and signals.challenger(at(1001ms)) is none
}

test "the strongest challenger wins, and then the others start again" {
  var signals = served(unsmoothed)
  for elapsed in [0s, 500ms] {
    signals.hear(1, -60, at(elapsed))
    signals.hear(2, -50, at(elapsed))
    signals.hear(3, -55, at(elapsed))
  }

  winner = signals.challenger(at(500ms)) else panic("there's no challenger")
  expect winner.point == 2
  signals.serve_from(winner)
  expect signals.challenger(at(500ms)) is none
  expect signals.neighbors.map(track => track.point) == [1, 3, 0]
}
