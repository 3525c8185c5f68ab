// What the game tells the player.
import ./bests { Best, Feat }
import ./flight { Loss }
import ./snags { Snag }

pub const title = "Land the Frozen Bubble"

pub const how_to_play = [
  "Circle the bubble and puff it to your post.",
  "Snowflakes start its frost, and your breath melts the near side.",
  "It spins the way that you last stepped. Turn ice to the bottom, and come down gently.",
  "Gusts crack ice.",
]

pub const cant_save = "Medallions can't be saved"

// The cabinet says this of a folder that it couldn't read, and then gives the reason.
pub const listing_failed = "The folder can't be listed:"

// The warning's reason, which the folder's name follows.
pub fn explain_snag(snag: Snag) -> Text {
  match snag {
    :not_folder => "This isn't a folder:"
    :parent_not_folder => "Its parent isn't a folder:"
    :removed => "The working folder is gone:"
    :cant_list => "You may not list this:"
    :cant_add => "You may not add files to:"
    :cant_make => "You may not create this:"
    :other(reason) => "Can't use this ({reason}):"
  }
}

pub fn ask_to_quit(unsaved: Size) -> Text {
  if unsaved == 1 { return "1 medallion isn't saved. Quit and lose it?" }
  "{unsaved} medallions aren't saved. Quit and lose them?"
}

pub fn describe_best(best: Best?) -> Text {
  if best is some(found) { "Best: {found.seconds} s, {found.frost}% frost" } else { "Not won yet" }
}

pub table praise(feat: Feat) -> Str {
  :first_win      => "First win here!"
  :time           => "Best time!"
  :frost          => "Best frost!"
  :time_and_frost => "Best time and frost!"
}

// What went wrong, and what to try next time.
pub table explain(loss: Loss) -> (Str, Str) {
  :burst(:post_cap, :wet)      => ("It landed on wet film.", "Your breath melts the underside. Let it spin until there's ice below.")
  :burst(:post_cap, :too_fast) => ("It landed too hard.", "Brake with a sigh from below, and let the spin die down.")
  :burst(_, :crack_gives)      => ("A crack gave way.", "Cracked ice needs a gentler touch. Melt it, and it freezes whole.")
  :burst(:post_side, _)        => ("It burst on the post's side.", "Come down on the cap from above.")
  :burst(_, _)                 => ("It burst on a twig.", "Only slow ice glances off a twig.")
  :shattered                   => ("Your gust shattered it.", "Gusts crack ice. Save them for the wet side.")
  :sank                        => ("It sank into the snow.", "Keep it up with puffs from below.")
}
