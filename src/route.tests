const first = Visit { number: 1, point: 7 }
const second = Visit { number: 2, point: 3 }

fn ask(visit: Visit, is_retry: Bool = false) -> Request { Request { visit, is_retry } }

test "nothing can be sent before the vehicle joins, and no number is used up" {
  var route = Route<Text>.new()
  expect route.send("lost") fails NotAttached {}
  expect route.switch(ask(first)) == Envelope { to: first, message: :end_marker }
  expect route.send("go")
    == Envelope { to: first, message: :packet(Packet { sequence: 1, payload: "go" }) }
}

test "a switch releases the old point, and the numbering goes on at the new one" {
  var route = Route<Text>.new()
  _ = route.switch(ask(first))
  _ = route.send("lift")
  expect route.switch(ask(second)) == Envelope { to: first, message: :release(second) }
  expect route.send("go")
    == Envelope { to: second, message: :packet(Packet { sequence: 2, payload: "go" }) }
}

test "a retry gets an end marker, and a repeated or overtaken request is ignored" {
  var route = Route<Text>.new()
  _ = route.switch(ask(first))
  _ = route.switch(ask(second))
  expect route.switch(ask(second)) is none
  expect route.switch(ask(second, is_retry: true)) == Envelope { to: second, message: :end_marker }
  expect route.switch(ask(first, each(false, true))) is none and route.visit == second
}

test "a retry switches the route if the first request was lost" {
  var route = Route<Text>.new()
  _ = route.switch(ask(first))
  expect route.switch(ask(second, is_retry: true))
    == Envelope { to: first, message: :release(second) }
}

test "a later start of the vehicle is one restart, and its packets are numbered from 1" {
  var route = Route<Text>.new()
  _ = route.switch(ask(second))
  _ = route.send("lift")
  again = Visit { number: 1, point: 3, start: each(2, 4_294_967_295) }
  expect route.switch(ask(again)) == Envelope { to: second, message: :release(again) }
  expect route.send("go")
    == Envelope { to: again, message: :packet(Packet { sequence: 1, payload: "go" }) }

  expect route.switch(ask(Visit { number: 9, point: 7 }, each(false, true))) is none
  _ = route.switch(ask(Visit { ..again, number: 2 }))
  expect route.restarts == 1 and route.sent == 1
}

test "the first joining is no restart, whichever start it is" {
  var route = Route<Text>.new()
  _ = route.switch(ask(Visit { ..first, start: 5 }))
  expect route.restarts == 0
}
