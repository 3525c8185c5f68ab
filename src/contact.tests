import ./fern { Sprig }
import ./shell { Ice }

fn on_ice(speed: Size, is_cracked: Bool = false) -> Touch {
  Touch { cell: :ice(Ice { crystal: 0, sprig: Sprig { form: :glaze }, is_cracked }), speed }
}

test "sound ice holds up to its limit" {
  expect judge([on_ice(0), on_ice(50)]) == :holds
  expect judge([on_ice(0), on_ice(51)]) == :too_fast
}

test "cracked ice needs a gentler touch" {
  expect judge([on_ice(50), on_ice(30, is_cracked: true)]) == :holds
  expect judge([on_ice(0), on_ice(31, is_cracked: true)]) == :crack_gives
}

test "one wet cell bursts the bubble, even at rest" {
  expect judge([on_ice(0), Touch { cell: :film(0), speed: 0 }, on_ice(0)]) == :wet
}
