# Land the Frozen Bubble

Puff a soap bubble through a winter garden while ferns of frost spread over it, and set it down on a fence post. The breath that keeps it up also melts it, and it can land only on ice. A landing saves its frost as a colored medallion, in an SVG file.

    stet build
    tmp/main                                    # a random garden. Medallions go in ./medallions
    tmp/main --garden 2 --medallions prizes     # a garden by its number, and another folder

It needs a UTF-8 terminal, and looks best in true color at 80 by 24 or larger. With 16 colors or none, it's a line drawing.

## How to play
Choose a post with ← and →, and press Enter. The near one wins bronze, the middle one silver and the far one gold. You are the `@`, and the bubble moves away from you.

| Key | |
|-|-|
| ← → or a d | Step around the bubble, clockwise or counterclockwise |
| ↓ or s | Sigh: a nudge, which thick ice outlasts |
| Space | Puff |
| ↑ or w | Gust: a hard shove, which cracks ice |
| p or Esc | Pause. Then r starts over |
| n | Another garden, between flights |
| q | Quit |

Each breath spins the shell the way that you last stepped. Over the post, use that to bring ice round to the bottom, let the spin die down, and brake with a sigh. The arc under the close-up is green whenever a landing would hold.

## What's proved
- A snowflake freezes no cell but the one that it's said to touch. As time passes, a cell freezes only next to ice, and joins that ice's crystal. Breath freezes nothing.
- Each frozen cell is in one crystal that a snowflake started, and stays in it until it melts.
- A breath leaves the far half of the shell exactly as cold as it was. Only ice can be cracked, and neither a sigh, a puff nor time cracks it.
- A contact holds exactly when every touching cell is ice, and moves at no more than 50 mm/s, or 30 if it's cracked. A bubble that has landed passed that test.
- Each landing wins one medallion, with the cells that the bubble landed with, and nothing else wins one. Saving it never replaces a file.

## What's only tested
- The geometry that feeds those rules: which cell a snowflake touches, which half faces you once the shell has turned, when the bubble touches something, and with which cells at what speed.
- That frost does spread, that breath does melt the near side, and that gusts do crack and shatter it.
- That the saved picture shows the medallion's cells, and that a failed save is reported and tried again.
- That every post can be landed on. A test pilot does it in nine gardens, at five keys a second.
- The flight itself, the keys and the screen.

The ranges of numbers and indexes are checked at run time, where the compiler couldn't prove them.
