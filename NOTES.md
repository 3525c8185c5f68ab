# Notes

## Open questions
- "It can land only on ice" could mean the bubble's ice or the post's. Both hold here: the cells that touch have to be frozen, and the only places to land are the icy caps of the posts.
- The spec doesn't say what a landing on a post other than the chosen one is. Survival depends only on the cells and their speed, so the bubble survives, and its medallion gets a plain pewter rim.

## Rules that must always hold
1. Ice never comes from nowhere. A cell freezes only where a snowflake touches it, or next to ice.
2. Each frozen cell belongs to one crystal, which a snowflake started, and stays in it until it melts.
3. My puff warms only the side that faces me.
4. Only ice cracks, and only under a hard gust.
5. The bubble survives a landing exactly when every cell that touches is frozen and slow enough.
6. A landing, and nothing else, saves a medallion. It shows the frost that I landed with, and never replaces an earlier one.
7. Every post that I can choose can be reached and landed on.
