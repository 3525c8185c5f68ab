import ./garden { Garden }
import ./pilot

test "there's no medallion in flight or after a loss" {
  var flight = Flight.new(Garden.new(1), :near, 1)
  expect Medallion.of(flight) is none
  while flight.outcome is :flying { flight.advance() }
  expect Medallion.of(flight) is none
}

test "a further post wins a finer metal" {
  (goal, metal) =
    each((Goal.near, Metal.bronze), (Goal.middle, Metal.silver), (Goal.far, Metal.gold))
  won = Medallion.of(pilot.land(2, goal) else panic("the pilot lands")) else panic("it has landed")
  expect won.metal == metal and won.post == goal and won.garden == 2
  expect won.crystal_count() >= 1 and won.time > 10s
}

test "a post that wasn't chosen wins pewter" {
  var flight = Flight.new(Garden.new(2), :far, 21)
  pilot.fly(edit flight, :near)
  expect Medallion.of(flight)?.metal == :pewter
}

test "the snow that falls after a landing doesn't change the medallion" {
  var flight = pilot.land(2, :near) else panic("the pilot lands")
  first = Medallion.of(flight)
  for _ in 0..200 { flight.advance() }
  flight.blow(:gust)
  expect Medallion.of(flight) == first
}
