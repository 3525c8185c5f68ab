// The least time and the most frost that have won a post, and what it takes to beat them.
import ./garden { Goal }
import ./medallion { Label, Percent }

// The two may come from different medallions.
pub data Best { seconds: Size, frost: Percent }

spec fn counts(label: Label, number: garden.Number, post: Goal) -> Bool {
  label.garden == number and label.post == post and label.metal is :bronze | :silver | :gold
}

// Returns none if that post of that garden hasn't been won.
pub fn best(labels: [Label], number: garden.Number, post: Goal) -> Best? {
  claim (result is not none) == any label in labels { counts(label, number, post) }

  // **A best belongs to a medallion,** which was won there.
  claim if result is some(found) {
    (any label in labels {
      counts(label, number, post) and label.seconds == found.seconds
    }) and (any label in labels { counts(label, number, post) and label.frost == found.frost })
  }

  // **None that counts beats it.**
  claim if result is some(found) {
    every label in labels {
      if counts(label, number, post) {
        label.seconds >= found.seconds and label.frost <= found.frost
      }
    }
  }

  wins = labels.filter(
    label => label.garden == number and label.post == post and label.metal is not :pewter
  )
  Best {
    seconds: (try wins.min_by(label => label.seconds)).seconds,
    frost: (try wins.max_by(label => label.frost)).frost,
  }
}

pub type Feat = first_win | time | frost | time_and_frost

// What a new medallion has earned, if anything, beside the earlier ones.
pub fn feat(won: Label, earlier: [Label]) -> Feat? {
  spec is_first = every label in earlier { not counts(label, won.garden, won.post) }
  spec is_fastest = every label in earlier {
    if counts(label, won.garden, won.post) { won.seconds < label.seconds }
  }

  spec is_frostiest = every label in earlier {
    if counts(label, won.garden, won.post) { won.frost > label.frost }
  }

  // Pewter earns nothing, and a tie beats nothing.
  claim if won.metal is :pewter {
    result is none
  } else if is_first {
    result is some(:first_win)
  } else {
    result is not some(:first_win)
      and (result is some(:time | :time_and_frost)) == is_fastest
      and (result is some(:frost | :time_and_frost)) == is_frostiest
  }

  if won.metal is :pewter { return none }
  to_beat = best(earlier, won.garden, won.post) else return :first_win
  match (won.seconds < to_beat.seconds, won.frost > to_beat.frost) {
    (true, true) => :time_and_frost
    (true, false) => :time
    (false, true) => :frost
    (false, false) => none
  }
}
