import random
import extra/tui { Frame }

// Counts the characters of ink in the top and bottom halves of a close picture.
fn ink_by_half(bubble: Bubble) -> (Size, Size) {
  var picture = Picture.new(32, 16, bubble.position, 2.0 * radius, false)
  var frame = Frame.new((32, 16))
  draw(edit picture, bubble, 0.0)
  picture.put_on(edit frame, 0, 0)
  counts = frame.text().lines().map(line => line.char_list().count(char => char != ' '))
  (counts[..8].sum(), counts[8..].sum())
}

test "ferns are drawn where they grew, and turn with the shell" {
  var bubble = Bubble { position: vec2(50.0, 50.0) }, rng = random.new(1)
  (bare_top, bare_bottom) = ink_by_half(bubble)
  bubble.shell.catch_flake(bubble.site_at(vec2(0.0, 6.0)))
  for _ in 0..90 { bubble.shell.chill(edit rng) }

  (top, bottom) = ink_by_half(bubble)
  expect top > bare_top + 20 and bottom == bare_bottom

  (turned_top, turned_bottom) = ink_by_half(Bubble { ..bubble, turn: 180.0 })
  expect turned_top == bare_top and turned_bottom > bare_bottom + 20
}
