import extra/tui { Frame }
import ./garden { Garden }

fn text_of(flight: Flight, camera_x: F64) -> Text {
  var picture = new_picture(60, 20, camera_x, false), frame = Frame.new((60, 20))
  draw_garden(edit picture, flight, 0.0)
  draw_flight(edit picture, flight)
  picture.put_on(edit frame, 0, 0)
  frame.text()
}

test "the camera shows the player at the start, and the marker over the chosen post" {
  flight = Flight.new(Garden.new(1), :far, 1)
  expect text_of(flight, 0.0).contains("@") and not text_of(flight, 0.0).contains("▼")
  expect text_of(flight, 365.0).contains("▼") and not text_of(flight, 365.0).contains("@")
}

test "the camera stops at the garden's ends" {
  expect new_picture(60, 20, -50.0, true).low.x == 0.0
  expect new_picture(60, 20, 900.0, true).high.x == garden.length
}
