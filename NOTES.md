# Notes

## Rules that must always hold
1. Ice never comes from nowhere. A cell freezes only where a snowflake touches it, or next to ice.
2. Each frozen cell belongs to one crystal, which a snowflake started, and stays in it until it melts.
3. My puff warms only the side that faces me.
4. Only ice cracks, and only under a hard gust.
5. The bubble survives a landing exactly when every cell that touches is frozen and slow enough.
6. A landing, and nothing else, saves a medallion. It shows the frost that I landed with, and never replaces an earlier one.
7. Every post that I can choose can be reached and landed on.
8. I'm warned before I fly exactly when the folder can't take a medallion. It can if I may list it and add files to it. One that's missing can if the nearest thing above it that exists is a folder that I may add to. The folder that I started the game in takes nothing once it has been removed, even if another is made in its place.
9. Only a landing leaves anything on my disk, and no earlier medallion is ever changed or removed. So a flight that doesn't land never changes where I start.
10. I can tell from the arc alone whether a landing would hold, with or without color.
11. Each medallion is in the cabinet exactly once, with the frost, metal and caption that I won it with. The one exception is a save that fails but leaves its file, which the next try then can't read. That saves a second copy, and the cabinet shows both, since losing the medallion is worse.
12. A best always belongs to a medallion in my cabinet, won on that post of that garden, and none that counts beats it.
13. Looking at my medallions changes nothing on my disk, and wins nothing.
14. With `--garden`, I always start in that garden.
15. Nothing in my folder can stop the game from starting.
16. q never loses a medallion unless I've answered y.
17. Line endings never change what a medallion is, and a file that's cut short before the end of its last tag is never one.
18. In flight the @ is always in the garden's picture, except past its top and ends.

## Other rules
- The bubble is a disc seen from the side. Snowflakes can settle anywhere on its face, but only its rim touches things.
- A snowflake starts a crystal only on cold film. Film that was just breathed on stays too warm to freeze for up to two seconds.
- Ice thickens for ten seconds, and thicker ice takes more breath to melt.
- The more of the shell is frozen, the faster it sinks, the less it wobbles, the further a puff pushes it and the further its cracks run.
- Cracked ice stays cracked until it melts. With 75 cracked cells, the shell shatters.
- Breath refills in five seconds. A key does nothing if there's too little breath for it, or within a fifth of a second of the last breath.
- A twig or a post's side is judged as a landing is: slow ice glances off, and anything else bursts. A bubble that touches several at once has to bear them all. The snow on the ground always ends the flight.
- "Only on ice" means the bubble's own ice. The posts' caps are the only places to land, and a touch counts as a landing when the bubble's center is over one.
- A landing on a post that I didn't choose wins pewter.
- The air turns the bubble back at the top and the ends of the garden. Hard blowing can lift its top about 6 cm above the picture, and a snowflake that touches it there counts like any other.
- Under a low bubble the @ is drawn on the garden's bottom row, though I stand and puff as I would anywhere.
- The screen always shows at least 84 cm of the garden's length. On a terminal that's tall for its width, the garden is drawn smaller, with blank rows under it.
- With 256 colors, the sky and the hills are blue, and the bubble is painted flat: ice in blue-green, cold film in gray, and film that's too warm to freeze in red.
- With 256 colors, a medallion's rim has sharp edges, and no blue or green on it or around it. It looks the same whatever frost lies beside it, so a character that has any of the rim shows no ferns or cracks.
- With 16 colors, no word is blue, dark red or dark gray, and the snow and the caps are white. The words for bronze are yellow and those for pewter are white, though the rims keep their own colors.
- The ▼ over the chosen post has a contrast of at least 3 to 1 with its own background, as WCAG measures it. In true color that background is dimmed only where it has to be, and with 256 colors it's always dark. The @ has the same contrast in both, and its background is dimmed only where it has to be.
- A garden's number, from 1 to 999,999, fixes its twigs, posts and breeze. The snow is different for each bubble.
- The warning goes just under the choice of post, with the reason and then the folder. It pushes the instructions down, and off the screen if need be.
- A link counts as what it leads to, and a broken one isn't a folder. A path such as a/../b gets the warning while there's no a, since a save would fail.
- A medallion is saved as medallion-NNN.svg, under the first free number. A save that fails is tried again every two seconds, when I press q and at the end, and keeps the file if the failed try had already made it. If it still fails, the program says so and exits with 1.
- The question that q asks takes the panel's place, with why the save failed under it. Only a small y or n answers it. Ctrl-Z still suspends the game there, as on any screen.
- Only a name that a save could give is a medallion's: medallion-007.svg and medallion-1000.svg are, and medallion-7.svg, medallion-0007.svg and medallion-000.svg aren't. Other names are neither opened nor counted.
- Any run of CRs and LFs counts as one line ending, and a file may mix them. A file that a failed save left is still that medallion's with other line endings, a byte order mark, an XML declaration or other white space at its end, so the next try keeps it.
- Each such file is a medallion of its own, even if it's a copy of another. But a file that a failed save left isn't shown beside its medallion, which stays "Not saved yet" until a try succeeds.
- A medallion that's saved while the cabinet is open moves to its number's place, and the cabinet stays on the one that it was showing. If the folder couldn't be listed, each try at a save made while it's open reads the folder again.
- If a landing's file has been removed, the cabinet opens on the last medallion.
- A pewter medallion's post is the one that it landed on.
- A landing is compared with the bests as they were just before it, and its words don't change afterward.
- The best goes under the warning, so a folder's long name can push it off the screen too.
- "Drift" says "still" while the bubble has no motion at all, as at the launch.
- In flight, a bubble that's drawn 10 to 15 rows high, as in the close-up at 80 by 24, shows only the fronds that have room, longest stems first. A medallion's ferns aren't thinned.
- A link with a medallion's name is read if it stays inside the folder. One that leads out of it "couldn't be read", and so does a file of over a megabyte, which no medallion reaches.
- In choosing where I start, a link is as new as the file that it leads to.
