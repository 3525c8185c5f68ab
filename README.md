# Land the Frozen Bubble

This is a game for the terminal. You puff a soap bubble through a winter garden while frost spreads over it, and try to set it down on a fence post. It can land only on ice, and the breath that keeps it up also melts it. A landing wins a medallion, which is an SVG picture of that bubble's frost.

## How to run it

    stet build
    tmp/main --garden 2 --medallions prizes

The screen asks "Garden 2. Which post?". If you win and then press q, the game prints `Saved prizes/medallion-001.svg`. With no options, it starts where you last landed, and saves in ./medallions.

It needs a UTF-8 terminal, and looks best in true color at 80 by 24 or larger. With 16 colors or none, it's a line drawing.

## How to win a medallion
1. Choose a post with ← and →, and press Enter or Space to blow the bubble. The near post wins bronze, the middle one silver and the far one gold. A post that you didn't choose wins pewter.
2. You are the `@`, and the bubble moves away from you. Puff from below and behind it, and steer clear of the twigs. Snowflakes start its frost.
3. Each breath spins the shell the way that you last stepped. Over the post, use that to bring ice round to the bottom.
4. Let the spin die down, and brake with a sigh. The arc under the close-up is a green line when a landing would hold, and red crosses (`××××`) when it wouldn't. "Drift" shows which way the bubble is moving, and over your post, "Post" gives the gap under it.

| Key | What it does |
|-|-|
| ← → or a d | Step around the bubble, clockwise or counterclockwise. |
| ↓ or s | Sigh, which only nudges the bubble. |
| Space | Puff. |
| ↑ or w | Gust, which shoves the bubble and cracks ice. |
| p or Esc | Pause or resume. In a pause, r starts over. |
| n | Go to another garden, between flights. |
| c | Open the cabinet, between flights. |
| q | Quit. |

## Your medallions
**The cabinet** shows them. There ← and → (or a and d) move by one, ↑ and ↓ (or w and s) move by ten, Enter goes to that medallion's post, and c or Esc returns. Each post of each garden has a best time and a best frost. Pewter never counts, and a tie beats nothing.

**The folder is the game's only memory.** It's read at the start and whenever you open the cabinet, so you can copy medallions in or remove them. The game opens only names such as medallion-007.svg, and counts the files that it can't read. A medallion is the same with any mix of line endings, a byte order mark, an XML declaration as its first line, or other white space at its end, so long as it stays within a megabyte. Other rewriting, such as a drawing program's, may make it unreadable. The game can't spot a forgery, so an edited caption, metal or garden is believed, and can hold a best.

**You start** at the garden and post of the folder's newest readable medallion, which is the file last written, or the higher number on a tie. So copying, removing or redating files can move your start, and one that's dated in the future stays the newest until then. A flight that doesn't land or can't be saved isn't remembered. With no medallion, you get a random garden's near post, and `--garden N` always gives garden N's.

**If the folder can't take a medallion,** the choosing screen says so, and why, within two seconds, and you can fly anyway. It can't foresee what only a real save would show, such as a full disk, or a link inside ./medallions that leads out of it, which the game won't save through. If the folder that you started the game in is removed, making it again doesn't help that game.

**A save that fails** is tried again every two seconds, when you press q and at the end. If it fails at q, the game asks: y quits and loses what's unsaved, and n or Esc goes back, with any flight paused. If you mend the folder meanwhile, it saves and quits. Ctrl-C and signals don't ask. If a failed save leaves a file that the next try can't read, you get a second copy.

## What's proved
These rules are proved for any garden and any flight. Three things that they rest on are only tested:
- **The geometry** decides which cells face you, a snowflake, a twig or a post, how fast those cells move, and which point of a twig or a post is nearest.
- **A medallion's details** are its metal, garden, post, time, frost figure and picture, as they're won and as they're read back from its file.
- **The screen** is all that's drawn or said.

The rules are these:
- **Ice.** A bubble starts with none, and breath freezes nothing. A cell freezes only next to ice, whose crystal it joins, or as a new crystal where a snowflake touched. It stays in that crystal until it melts. A snowflake touches exactly when it's within 8 cm of the bubble's center.
- **Breath.** Only breath warms a cell, and it leaves the far half exactly as cold as it was.
- **Cracks.** Only a gust cracks, and only ice, which stays cracked until it melts. A breath shatters the shell exactly when it leaves 75 or more cells cracked.
- **Survival.** A contact holds exactly when every touching cell is ice, and moves at no more than 50 mm/s, or 30 if it's cracked. On a post's cap, the bubble lands if the contact holds, and otherwise bursts. At a twig or a post's side, it flies on only if the contact holds, and bursts only if it doesn't.
- **Medallions.** Each landing wins one, with the ice that it landed with, and nothing else does. The game keeps it until its picture is in a file, or until the game ends, when an unsaved one is lost. When it's saved, under what name, and how a retry knows its own file are only tested.
- **Quitting.** Apart from Ctrl-C, signals and a lost terminal, the game quits with a medallion unsaved only on a y that answers its question. That q tries the save and then asks is only tested.
- **Your disk.** The game changes it only to save a medallion that you've won. It saves by a call that refuses to replace a file, and has no way to remove one.
- **The cabinet.** It lists each file that was read or saved once, in order of number, and then each unsaved medallion once. A save keeps its medallion there, and pushes out no file with another number. While the cabinet or the question is open, time doesn't move the flight or win anything. Finding all the files, and hiding one that a failed save left, are only tested.
- **Bests.** A post has bests exactly when a medallion other than pewter was won there. Each belongs to one of those, and none of them beats it. A landing earns a first win or a best exactly when it should, against all that was in the cabinet before it. That the screen asks for your post's bests, from the whole cabinet, is only tested.
- **The start.** `--garden N` starts in garden N, whatever is in the folder. Otherwise the game takes the garden and post of the newest medallion, or the near post if there's none. That it goes by your folder's files and their right times is only tested.
- **Reading.** Nothing in the folder can crash the game as it's read. That reading doesn't hang or use too much memory is only tested.
- **A clear way.** Each garden has a trail of points with no twig within 13.5 cm, and the bubble needs 8. That the trail leads to the posts with no long gaps is only tested.

Where the compiler couldn't prove a number or an index in range, it's checked as the game runs, and so is that some cell touches in each contact. The proofs say nothing of a step that fails such a check.

## What's only tested
Nothing else is proved. These are the main things that the tests check:
- **Flying.** A referee with its own geometry watches two whole flights and random play. Other tests check how frost spreads, melts and cracks. A test pilot lands on every post of nine fixed gardens, and in generated ones, at five keys a second. A landing is judged by the cap alone, and it's only tested that no twig can reach it there.
- **Saving.** A medallion is saved at the landing, and outlasts a power cut. Whichever one call to the disk fails, it ends up with one copy. It gets a last try even after Ctrl-C or a signal, unless the terminal has stopped taking output. The warning is compared with a real save, on generated folders, links and rights.
- **Loading.** A medallion is read back as it was won, and an earlier game's file still opens. One that's cut short, damaged, huge or shut, or is a folder or a pipe, is counted and left out. With 500 medallions, the first screen and the cabinet each come within two seconds.
- **The screen.** The keys do what this page says, the arc and the gauges are right, and things are drawn where they are. You, the bubble and the chosen post stay in sight on a terminal of any shape, except past the garden's top and ends. Each screen can be read on a light or a dark terminal, and keeps the rules on colors in NOTES.md.
