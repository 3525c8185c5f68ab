# Notes

## Rules that must always hold
1. Ice never comes from nowhere. A cell freezes only where a snowflake touches it, or next to ice.
2. Each frozen cell belongs to one crystal, which a snowflake started, and stays in it until it melts.
3. My puff warms only the side that faces me.
4. Only ice cracks, and only under a hard gust.
5. The bubble survives a landing exactly when every cell that touches is frozen and slow enough.
6. A landing saves a medallion, which shows the frost that I landed with. Nothing else wins one or changes my disk, so neither a flight that doesn't land nor a look at my medallions changes where I start. No earlier medallion is ever replaced, changed or removed.
7. Every post that I can choose can be reached and landed on.
8. I'm warned before I fly exactly when the folder can't take a medallion. It can if I may list it and add files to it. One that's missing can if the nearest thing above it that exists is a folder that I may add to. The folder that I started the game in takes nothing once it has been removed, even if another is made in its place.
9. I can tell from the arc alone whether a landing would hold, with or without color.
10. Each medallion is in the cabinet exactly once, with the frost, metal and caption that I won it with. The one exception is a save that fails but leaves its file, which the next try then can't read. That saves a second copy, and the cabinet shows both, since losing the medallion is worse.
11. A best always belongs to a medallion in my cabinet, won on that post of that garden, and none that counts beats it.
12. With `--garden`, I always start in that garden.
13. Nothing in my folder can stop the game from starting.
14. q never loses a medallion unless I've answered y.
15. Line endings never change what a medallion is, and a file that's cut short before the end of its last tag is never one.
16. In flight the @ is always in the garden's picture, except past its top and ends.

## Other rules

### The flight
- A garden's number, from 1 to 999,999, fixes its twigs, posts and breeze. The snow is different for each bubble.
- The Space that blows the bubble isn't a puff.
- The bubble is a disc seen from the side. Snowflakes can settle anywhere on its face, but only its rim touches things.
- A snowflake starts a crystal only on cold film. Film that was just breathed on stays too warm to freeze for up to two seconds.
- Ice thickens for ten seconds, and thicker ice takes more breath to melt. Thick ice outlasts a sigh.
- The more of the shell is frozen, the faster it sinks, the less it wobbles, the further a puff pushes it and the further its cracks run.
- Breath refills in five seconds. A key does nothing if there's too little breath for it, or within a fifth of a second of the last breath.
- A bubble that touches several twigs or posts at once has to bear them all. The snow on the ground always ends the flight.
- "Only on ice" means the bubble's own ice. The posts' caps are the only places to land, and a touch counts as a landing when the bubble's center is over one.
- A pewter medallion's post is the one that it landed on.
- The air turns the bubble back at the top and the ends of the garden. Hard blowing can lift its top above the picture, and the most that has been measured, in 6,000 flights, is 7.1 cm.

### The screen
- The screen always shows at least 84 cm of the garden's length. On a terminal that's tall for its width, the garden is drawn smaller, with blank rows under it.
- Under a low bubble the @ is drawn on the garden's bottom row.
- "Drift" says "still" while the bubble has no motion at all, as at the launch.
- In flight, a bubble that's drawn 10 to 15 rows high, as in the close-up at 80 by 24, shows only the fronds that have room, longest stems first.
- Under the choice of post come any warning, with its reason and then the folder, and then the best. A folder's long name can push the instructions off the screen, and the best too.
- A landing's praise doesn't change afterward, whatever happens to the bests.
- The question that q asks takes the panel's place, with why the save failed under it. Only a small y or n, or Esc, answers it.

### Colors
- The @, and the ▼ over the chosen post, have a contrast of at least 3 to 1 with their own backgrounds, as WCAG measures it, in true color and with 256 colors. A background is dimmed only where it has to be, except that with 256 colors the ▼ always has a dark box.
- With 256 colors, the sky and the hills are blue, and the bubble is painted flat: ice in blue-green, cold film in gray, and film that's too warm to freeze in red.
- With 256 colors, a medallion's rim has sharp edges, and no blue or green on it or around it. It looks the same whatever frost lies beside it, so a character that has any of the rim shows no ferns or cracks.
- With 16 colors the game is drawn on black, and with none it's in the terminal's own colors.
- With 16 colors, no word is blue, dark red or dark gray, and the snow and the caps are white. The words for bronze are yellow, and those for pewter are white.

### The folder
- A medallion is saved as medallion-NNN.svg, under the first free number, and only a name that a save could give is a medallion's. So medallion-007.svg and medallion-1000.svg are, and medallion-7.svg, medallion-0007.svg and medallion-000.svg aren't. Other names aren't counted as unreadable.
- Each such file is a medallion of its own, even if it's a copy of another. The bests go by the whole numbers in its caption.
- A file that a failed save left is still that medallion's, even with the changes that README.md says leave a medallion the same. The next try keeps it, and until then the cabinet shows only the medallion, as "Not saved yet".
- If a medallion is still unsaved when the game ends, the program says so and exits with 1.
- Any run of CRs and LFs counts as one line ending.
- For the warning, a link counts as what it leads to, and a broken one isn't a folder. A path such as a/../b gets the warning while there's no a, since a save would fail.
- A link with a medallion's name is read if it stays inside the folder, and is as new as the file that it leads to. One that leads out of it "couldn't be read", and so does a file of over 1,000,000 bytes, which no medallion reaches.
- A medallion that's saved while the cabinet is open moves to its number's place, and the cabinet stays on the one that it was showing. If the folder couldn't be listed, each try at a save made while it's open reads the folder again.
- If a landing's file has been removed, the cabinet opens on the last medallion.
