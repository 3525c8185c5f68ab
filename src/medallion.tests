import ./fern { Sprig }
import ./garden { Garden }
import ./onlooker
import ./pilot
import ./referee
import ./shell { Ice }

test "there's no medallion in flight or after a loss" {
  var flight = Flight.new(Garden.new(1), :near, 1)
  expect Medallion.of(flight) is none
  while flight.outcome is :flying { flight.advance() }
  expect Medallion.of(flight) is none
}

test "a further post wins a finer metal" {
  (goal, metal) =
    each((Goal.near, Metal.bronze), (Goal.middle, Metal.silver), (Goal.far, Metal.gold))
  won = pilot.win(2, goal)
  expect won.metal == metal and won.post == goal and won.garden == 2
  expect won.crystal_count() >= 1 and won.time > 10s
}

test "a post that wasn't chosen wins pewter" {
  var flight = Flight.new(Garden.new(2), :far, 21)
  pilot.fly(edit flight, :near)
  expect Medallion.of(flight)?.metal == :pewter
}

test "the snow that falls after a landing doesn't change the medallion" {
  var flight = pilot.land(2, :near)
  first = Medallion.of(flight)
  for _ in 0..200 { flight.advance() }
  flight.blow(:gust)
  expect Medallion.of(flight) == first
}

test "each of the first crystals has a color of its own, which isn't that of bare enamel" {
  thickness = each(1, 100, shell.max_thickness)
  colors = List.filled_by(8, crystal => enamel(:ice(Ice {
    crystal,
    sprig: Sprig { form: :glaze },
    thickness,
  }))) + [enamel(:film(0))]

  for index, color in colors {
    expect colors[..index].all(other => (other - color).length() > 10.0)
  }
}

test "the caption tells of the crystals that are left, the frost and the time aloft" {
  flight = pilot.land(1, :middle)
  cells = flight.bubble.shell.cells
  left = List
    .filled_by(flight.bubble.shell.crystal_count, crystal => crystal)
    .count(crystal => cells.any(cell => cell.crystal() == crystal))
  frozen = F64(cells.count(cell => cell is :ice(_))) / F64(lattice.shell_sites.size)
  expect left < flight.bubble.shell.crystal_count
  expect Medallion.of(flight)?.caption()
    == "{left} crystals, {(100.0 * frozen).round()}% frost, {flight.ticks_aloft / 20} s"
}

test "on the screen, each cell has its enamel where it lay at the landing" {
  flight = pilot.land(2, :near)
  won = pilot.medallion_of(flight)
  for site in lattice.shell_sites {
    if lattice.is_on_rim(site) { continue }

    // A picture of one character, which shows just the middle of this cell.
    var picture =
      Picture.new(1, 1, flight.bubble.position + referee.place(flight, site), 0.1, :true_color)
    won.draw(edit picture, 0.0)
    expect onlooker.spots(picture, 1)[0].style.background
      == tint.to_terminal(enamel(flight.bubble.shell.cells[site]))
  }
}

type Rows = Int where 4 <= it <= 60
type Ticks = Int where 0 <= it < 126  // The light takes this long to go round the rim.

test "with 256 colors, nothing past the enamel is blue, at any size and in any light" (
  metal: Metal,
  rows: Rows,
  ticks: Ticks,
) {
  set_time_limit(120s)
  var picture = Picture.new(2 * rows, rows, vec2(0.0, 0.0), 20.0, :ansi256)
  seconds = F64(ticks) / 20.0
  metal.draw_disc(edit picture, vec2(0.0, 0.0), seconds, _ => bare_enamel, (edit _face) => {})
  for spot in onlooker.spots(picture, 2 * rows, :ansi256) {
    for (at, color) in spot.pixels(20.0 / F64(rows)) {
      if at.length() > 8.001 { expect not onlooker.is_blue(color) }
      if at.length() < 7.999 { expect color == :numbered(17) }
    }
  }
}
