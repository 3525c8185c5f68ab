# Reviews

## 2027-01-09, at eaa7468
One small bug, which is only in how a medallion looks. No panic, and no wrong start or best.

### What I tried
A script played the built game on a terminal, by its screen and keys alone, and made about 40 real landings, of all four metals.
- **Saving:** nested, linked and oddly named folders, and ones that were moved, removed, replaced or mended during play. Four games in one folder. A save that can't finish. Ctrl-C, SIGTERM, SIGHUP and a closed terminal, each with a medallion waiting.
- **Starting:** after each metal, with tied and extreme file times, with pipes, links and damaged files, and with 500 medallions (0.3 s).
- **The screen:** random keys and resizes, from 1 to 400 columns and 1 to 120 rows. The words with 16 colors, the rims with 256, and the @'s contrast through a flight in true color (never under 3 to 1).
- **Not tried:** a folder that's shut by its rights, since I ran as root, or a power cut.

### Bug: with 256 colors, a silver rim still has blue specks on it
- **Input:** at 80 by 24, with TERM=xterm-256color and no COLORTERM, run `--garden 2` and win silver on the middle post. Look at the medallion in the landing's panel, and then press `c`.
- **Right answer:** no blue on the rim. NOTES.md says that with 256 colors it "has sharp edges, and no blue on it or around it", and the ticket asked for a silver medallion's blue specks to go.
- **What it did:** where a fern reaches the edge, a pale blue speck bites into the rim's inner side. All five silver landings had them, from 1 to 9 in the panel, and the cabinet has a few too. In one, counting from 1, row 2 had color 67 behind the dots in columns 63 and 64, and row 12 had color 74 in column 57. There's no blue outside the rim, and my bronze and gold landings had none on it in the panel.

### For the owner to decide
README.md or NOTES.md names each of these gaps. I tried them, and each could hurt.
1. **A medallion can be lost with no warning before the flight.** In each case below, the first screen had no warning, the landing said "Not saved yet", and q ended the game at once, with an error and exit code 1. Should q ask first, or the game offer another place to save?
   - The folder that the game was started in is removed while it runs. The choosing screen still has no warning two seconds later.
   - `--medallions medallions/sub`, where sub is a link to a writable folder elsewhere. The cabinet does read that folder, and the error at the end also tells the player to edit package.stet.
   - The disk won't take the file. I used a limit on file size in place of a full disk.
2. **A flight that doesn't land isn't remembered.** With a medallion from garden 2, I ran `--garden 7`, flew for the middle post, sank and quit. The next start was garden 2 and the near post, though the ticket says "where I last flew". This is the open question in NOTES.md.
3. **A file that's dated in the future outranks a real landing.** With a medallion from garden 3 dated an hour ahead, I landed in garden 2 and quit. The next start was garden 3, and nothing on the screen says why. A copy from a machine whose clock is wrong would do that.
4. **A medallion whose line endings became CR LF "couldn't be read",** and so holds no best. The picture is unchanged, and git can do that to a folder that's shared with Windows.

## 2027-01-09, a second look, at 1d437af
One more small bug, which is only in what's drawn. No panic, and no wrong save, start or best. The code is as it was for the review above, so what that found is still open.

### What I tried
A script played the built game on a terminal, and made 24 real landings, all bronze.
- **Rights,** which the last review couldn't try. The game ran as root, but without the power to ignore file modes. I landed in eight setups, in which the folder or its parent couldn't be listed, added to or entered. The warning was there exactly when the save then failed.
- **Paths and names:** `--medallions` with `.`, `..` and `/./` in it, hidden, or given twice. Files whose names aren't UTF-8, have a newline or hold a huge number. Links inside the folder, and out of it.
- **Size:** 5,000 medallions, with only 64 open files allowed. The start took 1.8 s and the cabinet 2.2 s, and memory peaked at 500 MB.
- **The terminal:** Ctrl-Z for 15 s in flight, pipes in its place, NO_COLOR and odd values of TERM. The game keeps time up to 480 by 135, and with a key held, up to 320 by 90. On a terminal that takes only 125 kB a second, it runs at about a quarter of its speed in true color. With 8 rows there's no close-up, and so no arc.
- **Flights, in tests that I didn't commit:** the pilot landed in all of 300 more gardens, and each medallion's label was read back right. In 6,000 flights that ended in hard blowing, the bubble's top went at most 7.1 cm above the picture, and none burst on a twig that was out of sight.
- **Not tried:** a power cut, or a disk that's really full.

### Bug: the @ drops out of the garden when you stand under a low bubble
- **Input:** at 80 by 24, run `--garden 2`, press Enter and then → once, and wait 11 seconds.
- **Right answer:** the @ is still in the garden's picture. README.md says that "the bubble and you stay in sight on a terminal of any shape, except past the garden's top and ends", and this is neither.
- **What it did:** the @ went off the bottom of the garden for the last 0.9 s before the bubble sank, at each of eight sizes from 40 by 12 to 120 by 40. The flight isn't over by then: a puff saved the bubble, and the @ came back. It does little harm, since the close-up still has its own @.

### For the owner to decide
README.md or NOTES.md names each of these gaps. I tried them, and the numbers go on from the list above.

5. **With 256 colors, the @ can all but vanish.** Its contrast fell to 1.16 to 1 (color 215 on 146) in each of four games in garden 2, and was under 2 to 1 for 10% to 16% of the time aloft. That's worse than the 1.3 to 1 that the ticket complains of. But the ticket asks only for true color, and NOTES.md says that with 256 nothing is dimmed behind it.
6. **A harmless edit takes a medallion's bests away.** I put the line `<?xml version="1.0"?>` at the top of the only one, as a drawing program would. The game then started in a random garden, and only the cabinet said that a file "couldn't be read", without naming it.
7. **An edited caption is believed.** I changed a medallion's title to 99% frost and 1 s, and left its picture and the words on its rim alone. It then held "Best: 1 s, 99% frost".
