test "each loss is explained by its own cause" {
  (loss, word) = each(
    (Loss.burst(:post_cap, :wet), "wet"),
    (Loss.burst(:post_cap, :too_fast), "hard"),
    (Loss.burst(:post_cap, :crack_gives), "crack"),
    (Loss.burst(:post_side, :wet), "side"),
    (Loss.burst(:twig, :too_fast), "twig"),
    (Loss.shattered, "gust"),
    (Loss.sank, "snow"),
  )

  expect explain(loss).0.contains(word)
}
