import ./garden { Garden }
import ./pilot

fn text_of(flight: Flight) -> Text {
  var side = Panel.new(30, 23, false)
  show(edit side, flight)
  side.frame.text()
}

test "a new bubble is wet and has far to go, and a gust uses breath" {
  var flight = Flight.new(Garden.new(1), :near, 1)
  expect text_of(flight).contains("Bottom  wet") and text_of(flight).contains("Post    → 97 cm")
  expect text_of(flight).contains("Breath  {"█".repeat(20)}")
  flight.blow(:gust)
  expect text_of(flight).contains("Breath  {"█".repeat(11)}░")
  expect text_of(flight).contains("too fast") and text_of(flight).contains("↻ 40°/s, next ↻")
}

test "the gauges agree with a landing" {
  text = text_of(pilot.land(1, :near) else panic("the pilot lands"))
  expect text.contains("Bottom  ice") and text.contains("gentle") and text.contains("right below")
}
