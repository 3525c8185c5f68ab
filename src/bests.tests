import ./medallion { Metal }

fn near(metal: Metal, frost: Percent, seconds: Size) -> Label {
  Label { metal, garden: 2, post: :near, crystals: 3, frost, seconds }
}

// Two bronzes that share the bests, a pewter that would beat both, and a gold from elsewhere.
pub fn the_four() -> List<Label> {
  [
    near(:bronze, 60, 29),
    near(:bronze, 72, 41),
    near(:pewter, 90, 20),
    Label { ..near(:gold, 80, 95), garden: 5, post: :far },
  ]
}

test best {
  the_four(), 2, :near   => Best { seconds: 29, frost: 72 }
  the_four(), 2, :middle => none
  the_four(), 2, :far    => none
  the_four(), 5, :near   => none
  the_four(), 5, :far    => Best { seconds: 95, frost: 80 }
}

test feat {
  near(:bronze, 72, 28), the_four()              => :time
  near(:bronze, 73, 29), the_four()              => :frost
  near(:bronze, 73, 28), the_four()              => :time_and_frost
  near(:bronze, 72, 29), the_four()              => none
  near(:pewter, 99, 10), the_four()              => none
  near(:bronze, 72, 29), []                      => :first_win
  near(:pewter, 72, 29), []                      => none
  near(:bronze, 72, 29), [near(:pewter, 90, 20)] => :first_win
}
