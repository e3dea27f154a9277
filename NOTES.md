# Notes

## Open questions
- Does a harvested frame go back in the hive? Here it's taken away, comb and all, so a harvest costs the bees room as well as food.
- When does the year start? Here it's on 1 April, so that it ends with the spring that the player's harvests led to.
- What does the player do "cell by cell"? Here they can inspect any cell, and scrape out a store or a queen cell.

## Rules that must always hold
1. A cell holds one kind of thing, and the bees never put one thing on top of another.
2. Every new worker has spent 3 days as an egg, 6 as a larva and 12 capped.
3. The queen lays only in warm, empty cells.
4. The bees only move toward a swarm when they're crowded and short of laying room, and I'm warned for 12 days before one leaves.
5. The forecast is honest: workers emerge on the day that it says, unless they die first.
6. Adding or moving a frame changes no cell. A harvest never takes brood, and gives me just the honey on that frame.
7. Honey never appears from nowhere or vanishes unexplained.
