const first = Visit { number: 1, point: 7 }
const second = Visit { number: 2, point: 3 }

test "nothing can be sent before the vehicle joins, and no number is used up" {
  var route = Route<Text>.new()
  expect route.send("lost") fails NotAttached {}
  expect route.switch(first) == Envelope { to: first, message: :end_marker }
  expect route.send("go")
    == Envelope { to: first, message: :packet(Packet { sequence: 1, payload: "go" }) }
}

test "a switch releases the old point, and the numbering goes on at the new one" {
  var route = Route<Text>.new()
  _ = route.switch(first)
  _ = route.send("lift")
  expect route.switch(second) == Envelope { to: first, message: :release(second) }
  expect route.send("go")
    == Envelope { to: second, message: :packet(Packet { sequence: 2, payload: "go" }) }
}

test "a repeated request gets an end marker, and an overtaken one is ignored" {
  var route = Route<Text>.new()
  _ = route.switch(first)
  _ = route.switch(second)
  expect route.switch(second) == Envelope { to: second, message: :end_marker }
  expect route.switch(first) is none and route.visit == second
}
