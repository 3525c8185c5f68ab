import colors { ColorSupport }
import ./engraving
import ./medallion
import ./onlooker { Spot }
import ./pilot
import ./reading
import ./referee

fn blank(center: Point, palette: ColorSupport) -> Picture {
  Picture.new(50, 23, center, medallion.diameter(palette), palette)
}

fn spots_of(exhibit: Exhibit, palette: ColorSupport) -> List<Spot> {
  var picture = blank(vec2(0.0, 0.0), palette)
  exhibit.draw(edit picture, 0.0)
  onlooker.spots(picture, 50, palette)
}

fn is_amber(spot: Spot) -> Bool { spot.style.color == tint.to_terminal(tint.amber) }

test "read from its file, a medallion has its ice, bare patches and cracks where they were" {
  set_time_limit(120s)
  flight = pilot.land_cracked(15)
  won = pilot.medallion_of(flight)
  exhibit = reading.exhibit_in(engraving.svg(won))
  expect won.crystal_count() >= 3

  // The middle of each cell has just the color that the landing screen gave it.
  for site in lattice.shell_sites {
    if lattice.is_on_rim(site) { continue }
    var picture = Picture.new(1, 1, referee.place(flight, site), 0.1, :true_color)
    exhibit.draw(edit picture, 0.0)
    expect onlooker.spots(picture, 1)[0].style.background
      == tint.to_terminal(medallion.enamel(flight.bubble.shell.cells[site]))
  }

  var landing = blank(won.bubble.position, :true_color)
  won.draw(edit landing, 0.0)
  (before, after) = (onlooker.spots(landing, 50), spots_of(exhibit, :true_color))
  var cracks = 0, inked = 0, differences = 0
  for index, spot in after {
    if is_amber(spot) { cracks += 1 }
    if spot.is_ink() { inked += 1 }
    if spot.is_ink() != before[index].is_ink() or is_amber(spot) != is_amber(before[index]) {
      differences += 1
    }

    if spot.at.length() > 8.6 { expect spot.style == before[index].style }
  }

  // The file's numbers are rounded, which can move a dot into the next character.
  expect cracks > 5 and inked > 200 and differences <= 3
}

test "with any colors or none, a medallion's rim is at least 21 rows high, and its ferns show" {
  palette = each(ColorSupport.all)
  spots = spots_of(reading.exhibit_in(reading.old_picture), palette)
  rim = spots.filter(
    spot => spot.at.length() > 8.4
      and if tint.has_paint(palette) {
        onlooker.is_warm(spot.style.background)  // It's bronze.
      } else {
        spot.is_ink()
      }
  )

  expect Set.of(rim.map(spot => spot.at.y.to_fixed(2))).size >= 21
  for degrees in 0..360 by 10 {
    way = lattice.heading(F64(degrees)).scale(8.8)
    expect rim.any(spot => (spot.at - way).length() < 1.0)
  }

  ferns = spots.filter(spot => spot.at.length() < 7.5 and spot.is_ink())
  expect ferns.size > 200
  if tint.has_paint(palette) {
    expect ferns.all(spot => onlooker.contrast(spot.style) > 1.3)
  }
}
