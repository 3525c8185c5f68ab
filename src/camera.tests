// view.tests checks that the post, the bubble and the player stay in sight as the game is played.

test "the camera stops at the garden's ends" {
  expect new_picture(60, 20, -50.0, :true_color).low.x == 0.0
  expect new_picture(60, 20, 900.0, :true_color).high.x == garden.length
}
