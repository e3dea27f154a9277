# Notes

## Open questions
- Does a harvested frame go back in the hive? Here it's taken away, comb and all, so a harvest costs the bees room as well as food.
- When does the year start? Here it's on 1 April, so that it ends with the spring that the player's harvests led to.
- What does the player do "cell by cell"? Here they can inspect any cell, and scrape out a store or a queen cell.
- May bad luck alone starve a beginner's colony? Here workers starve on about 1 seed in 60, whether the hive is left alone or the advice is followed, and the player can't feed them. On seed 69, a player who follows the advice meets it before any harvest. A feeder, or a limit on wet spells, would prevent it.
- Should laying room be counted before or after the queen lays? Here it's after, so the bees can move toward a swarm on a day when she laid every egg that she wanted to. Counting it before would make swarms later and rarer.
- Should last year's journal be kept? Here it's cleared on 1 April, so a Space that was meant to pause the game on 31 March closes it, and a day later it's gone.

## Rules that must always hold
1. A cell holds one kind of thing, and the bees never put one thing on top of another.
2. Every new worker has spent 3 days as an egg, 6 as a larva and 12 capped.
3. The queen lays only in warm, empty cells.
4. The bees only move toward a swarm when they're crowded and short of laying room, and I'm warned for 12 days before one leaves.
5. The forecast is honest: workers emerge on the day that it says, unless they die first.
6. Adding or moving a frame changes no cell. A harvest never takes brood, and gives me just the honey on that frame.
7. Honey never appears from nowhere or vanishes unexplained.

## Other rules
- The hive is one row of 1 to 10 frames, each of 56 cells. The colony starts on 5, with 130 workers.
- The warm nest is a ball, which moves a frame a day toward a side that has over 20 more cells of brood than the rest of the hive. Brood far outside it dies on days below 18°C, at up to 4 cells a day.
- The ball's heart is 3¼ cells right of its frame's first cell, and 4¼ below it. Every second row is set in by half a cell, and frames hang 2 cells apart.
- Each 100 workers warm the nearest 55 cells, and 3 more for each degree of the day's usual temperature, up to 250 in all. Cells that tie with the last one are warm too.
- Stores are put away before the queen lays, but never in the heart of the nest. Nectar and pollen that find no other empty cell are lost.
- The queen lays up to 9 eggs a day, by the month, and fewer if nurses are short. She lays none from November to January, or without both pollen and honey.
- A larva dies on any day when it lacks a nurse, pollen or honey. A fifth of the workers who go without honey die that day.
- A summer worker nurses for 10 days, builds for 9 and forages for 21. Workers age more slowly from October to April.
- Foundation is built only from nectar that's left over from that day's foraging.
- The advice asks for a new frame only on a day with nectar to gather, and with less than half a frame of foundation waiting.
- Nectar ripens into honey in 4 days. The Honey figure on the screen counts both, but a harvest counts only ripe honey, and the frame's nectar and pollen go with it.
- Bees don't fly in rain or below 11°C. Below 11°C they reach food only within two frames of the nest's middle. Each frame adds to the cost of heating.
- The colony is crowded with more than 2 workers to 3 built cells. It's short of laying room with fewer warm, empty cells than a day's eggs for that month.
- From April to July, each day with both brings a swarm a day closer. Any other day puts it a day further off. If that makes it due after 31 July, the warning says that it's too late.
- Queen cells appear 5 steps into the warning, and a swarm waits for them. Cutting out all of them sets it back to step 2.
- A swarm takes half of the workers and some honey. No eggs are laid for 18 days, and the queen cells that it leaves can't be cut out.
- The clock drops to slow when queen cells appear or hunger threatens, even by the player's doing. It stops on the guide and the journal, and in a window that's too small.
- The colony dies with its last worker, and so does any brood that's left.
- On 31 March, or when the colony dies, the journal opens. The player can replay the same seed, or take a living colony into another year.
