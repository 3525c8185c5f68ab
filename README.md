# Land the Frozen Bubble

Puff a soap bubble through a winter garden while ferns of frost spread over it, and set it down on a fence post. The breath that keeps it up also melts it, and it can land only on ice. A landing saves its frost as a colored medallion, in an SVG file, and the game keeps those in a cabinet, with bests to beat.

    stet build
    tmp/main                                    # where you left off. Medallions go in ./medallions
    tmp/main --garden 2 --medallions prizes     # a garden by its number, and another folder

It needs a UTF-8 terminal, and looks best in true color at 80 by 24 or larger. With 16 colors it's a line drawing on black, and with none it's in the terminal's own colors.

While the folder can't take a medallion, the choosing screen says "Medallions can't be saved", and why. The warning follows a change to the folder within two seconds, and you can fly anyway. It goes by what's there and by your rights, so it can't foresee a full disk, or anything else that only a real save would show. One such case is a link inside ./medallions that leads out of it, which the game won't save through. If the folder that you started the game in is removed, you're warned, but making it again doesn't help that game.

A save that fails is tried again every two seconds, and when you press q. If that try fails too, the game asks before it quits: y quits and loses what's unsaved, and n or Esc goes back, with any flight paused. Mend the folder while it's asking, and it saves and quits by itself. Ctrl-C and signals don't ask.

## How to play
Choose a post with ← and →, and press Enter. The near one wins bronze, the middle one silver and the far one gold. You are the `@`, and the bubble moves away from you.

| Key | |
|-|-|
| ← → or a d | Step around the bubble, clockwise or counterclockwise |
| ↓ or s | Sigh: a nudge, which thick ice outlasts |
| Space | Puff |
| ↑ or w | Gust: a hard shove, which cracks ice |
| p or Esc | Pause. Then r starts over |
| n | Another garden, between flights |
| c | The cabinet, between flights |
| q | Quit. If a medallion isn't saved, it asks first |

Each breath spins the shell the way that you last stepped. Over the post, use that to bring ice round to the bottom, let the spin die down, and brake with a sigh. The arc under the close-up is a green line whenever a landing would hold, and red crosses (`××××`) when it wouldn't. "Drift" shows which way the bubble is moving, and once it's over your post, "Post" gives the gap under it.

## Where you start
The game opens in the garden of your last landing, with the post that you came down on already chosen. Each medallions folder has its own place. With no medallion to go by, it's a random garden and the near post, and `--garden N` always gives garden N and the near post.

**It goes by the newest medallion that it can read,** which is the file last written, and the higher number on a tie. So copying medallions in, removing them or changing their times can move your start, and one that's dated in the future stays the newest until the clock passes it. A flight that doesn't land leaves nothing on your disk, so it isn't remembered, and nor is a landing that couldn't be saved.

## The cabinet and your bests
The cabinet shows your folder's medallions in order of number, and then any that aren't saved yet.

| Key | |
|-|-|
| ← → or a d | Back or on by one |
| ↑ ↓ or w s | Back or on by ten |
| Enter | Go to that medallion's garden, with its post chosen |
| c or Esc | Return |

Each post of each garden has a best time and a best frost, which go by the captions of the medallions won there. Pewter never counts, and a tie beats nothing.

The medallions are the game's only memory. It reads the folder at the start and whenever you open the cabinet, so you can copy them in or remove them. It opens only files that are named as it names them, such as medallion-007.svg, and counts those that are unreadable, cut short or not medallions. A medallion is the same with any line endings, a UTF-8 byte order mark, an XML declaration as its first line, and more or less white space after its last tag, so long as the file stays within a megabyte. **Other rewriting may make it unreadable,** as saving it again in a drawing program probably will. **It can't spot a forgery:** a file whose caption, metal or garden has been edited is believed, and can hold a best.

If a failed save leaves its file, and the next try can't read that file either, the game saves a second copy, and the cabinet shows both. Losing the medallion would be worse.

## What's proved
These hold in any garden and any flight. Three gaps run through them, and are only tested:
- **Geometry:** which cells face you, a snowflake, a twig or a post once the shell has turned, how fast those cells move, and which point of a twig or a post is nearest.
- **A medallion's details:** that its metal, garden, post, time and frost figure are those of your flight, that its picture shows your ice, and that all of this is read back from its file. The cabinet, the bests and the start go by those details.
- **The screen:** everything that's drawn or said there.

The rules:
- **Where ice comes from.** A bubble starts with none, and breath freezes nothing. A cell freezes only next to ice, whose crystal it joins, or as a new crystal where a snowflake touched. A snowflake touches exactly when it's within 8 cm of the bubble's center.
- **One crystal.** Each frozen cell is in one crystal that a snowflake started, and stays in it until it melts.
- **The near side.** Only breath warms a cell, and it leaves the half that faces away from you exactly as cold as it was.
- **Cracks.** Only ice can be cracked, only a gust cracks it, and it stays cracked until it melts. A breath shatters the shell exactly when it leaves 75 or more cells cracked.
- **Survival.** A contact holds exactly when every touching cell is ice, and moves at no more than 50 mm/s, or 30 if it's cracked. A bubble that comes down on a cap lands if that contact holds, and bursts if it doesn't. It flies on past a twig or a post's side only if that contact holds, and bursts there only if it doesn't.
- **Medallions.** Each landing wins one, with the ice that the bubble landed with, and nothing else wins one. The game keeps a medallion until its picture is in a file, or until the game ends: one that still can't be saved then is lost. When it's saved, and under what name, are only tested. So is the comparison by which a retry knows the file that a failed save left.
- **Quitting.** Ctrl-C, signals and a lost terminal aside, the game quits with a medallion unsaved only on a y that answers its question. While it asks, time doesn't move the flight on or win anything. That q tries the save and then asks, and what the other keys do, are only tested.
- **Your disk.** The game changes the disk only to save a medallion that you've won. It saves by a call that refuses to replace a file, and has no way to remove one.
- **The cabinet.** It lists each file that the game has read or saved once, in order of number, and then each unsaved medallion once. Saving a medallion keeps it in the cabinet, and pushes out no file with another number. While the cabinet is open, time doesn't move the flight on or win anything. Finding all of the folder's files, and not showing one that a failed save left, are only tested.
- **Bests.** A post has a best time and frost exactly when a medallion other than pewter was won there. Each best belongs to one of those medallions, and none of them beats it. A landing is compared with all that was in the cabinet before it, and earns a first win, a best time or a best frost exactly when it should. That the choosing screen asks for your post's bests, from the whole cabinet, is only tested.
- **The start.** With `--garden N`, the game starts in garden N, whatever is in the folder. Without it, the rule that picks the start takes the garden and post of the newest medallion, or the near post if there's none. That the rule gets your folder's medallions, with their right times, is only tested.
- **Reading the folder.** Nothing in it can crash the game as it's read. That reading doesn't hang or use too much memory is only tested.
- **A clear way.** Each garden has a trail of points, and no twig comes within 13.5 cm of any of them. The bubble needs 8. That the trail leads to the posts, with no long gaps, is only tested.

## What's only tested
- The geometry that's named above. It's compared with plain trigonometry, and a referee with its own geometry watches each tick of two whole flights and of random play.
- That frost does spread, that breath does melt the near side, that gusts do crack it, and how fast or how far.
- That the medallion shows the bubble's cells, ferns and cracks, with a color for each crystal.
- That a medallion is saved at the landing, and outlasts a power cut. A failed save is reported, and is tried again every two seconds, at q and at the end, even after Ctrl-C or a signal, unless the terminal has stopped taking output. Whichever one call to the disk fails, there's then just one copy.
- That a medallion is read back from its file with the metal, garden, post, caption, ice, colors, ferns and cracks that it was won with, and drawn with them, and that a file from before the cabinet still opens.
- That it's the same medallion with any mix of line endings, a byte order mark, an XML declaration and white space at the end, and never one if it's cut short before the end of its last tag.
- That a medallion is in the cabinet once, whichever one call of its save fails. That two failures in a row can give the second copy that's described above.
- That a file that's cut short, damaged, huge, shut, a folder or a pipe is counted and left out, and that with 500 medallions the first screen and the cabinet each come within two seconds.
- That the next game starts where you landed, in that folder, and that `n`, the cabinet and a lost flight don't change that.
- That the drift's arrow is the nearest, that the gap is right, and how much of the close-up its ferns cover.
- That you're warned exactly when the folder can't take a medallion, and how soon. The warning is compared with the rule and with a save, on generated folders, files, links and rights, and with the working folder moved or removed.
- That every post can be landed on. A test pilot does it at five keys a second, in nine fixed gardens and in generated ones.
- That the arc is a green line exactly when a landing would hold, and otherwise red crosses, and that you, the ice, the snow, the twigs and the posts are drawn where they are.
- That the chosen post, the bubble and you stay in sight on a terminal of any shape, however low or fast the bubble is, except past the garden's top and ends, and that each screen can be seen on a light terminal or a dark one.
- That with 256 colors the sky is blue and warm film is red, and ice, twigs and snow stand out about as well as in true color. That with 256 a medallion's rim has no blue or green specks, and is the same beside any frost. That with 16 no word is blue, dark red or dark gray, and snow and caps are white. That the @ and the ▼ over your post have a contrast of at least 3 to 1, in true color and with 256.
- That no twig can reach a bubble on a cap. A landing counts on that, and is judged by the cap alone.
- The flight itself, the keys and the rest of the screen.

## What's checked at run time
The ranges of numbers and indexes, where the compiler couldn't prove them, and that some cell touches in each contact. The proofs say nothing of a step that fails one of those checks.
