test "a stack hides a mast from a vehicle that has turned the corner" {
  expect stacks_between(crossing(0, 0), Place { x: 50.0, y: 5.0 }) == 0
  expect stacks_between(crossing(0, 0), Place { x: 50.0, y: 8.0 }) == 1
  expect stacks_between(crossing(0, 0), crossing(2, 2)) == 2
}

test "a circuit passes its corners and comes back" {
  circuit = Circuit { low: crossing(0, 0), high: crossing(2, 1) }
  corners = [100.0, 150.0, 250.0, 300.0].map(distance => circuit.place_after(distance))
  expect corners == [crossing(2, 0), crossing(2, 1), crossing(0, 1), crossing(0, 0)]
}
