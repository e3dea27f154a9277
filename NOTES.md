# Notes

## Open questions
- If the nest is about to move away from food, should "more food in reach" go by tomorrow's nest? Here it does, since that's where the next meal is eaten. So the advice may say to move a frame that's still in reach today.
- If a larva has neither honey nor pollen, or neither honey nor a nurse, which did it die of? Here it's the pollen or the nurse, since feeding wouldn't have saved it.

## Rules that must always hold
1. A cell holds one kind of thing, and the bees never put one thing on top of another.
2. Every new worker has spent 3 days as an egg, 6 as a larva and 12 capped.
3. The queen lays only in warm, empty cells.
4. The bees only move toward a swarm when they're crowded and short of laying room, and I'm warned for 12 days before one leaves.
5. The forecast is honest: workers emerge on the day that it says, unless they die first.
6. Adding or moving a frame changes no cell. A harvest never takes brood, and gives me just the honey on that frame.
7. Honey never appears from nowhere or vanishes unexplained.
8. Once a year has ended, nothing that the bees or I do changes or loses its page in the journal, short of a replay or quitting.
9. Every day and every harvest is counted in exactly one year.
10. Reading the journal passes no day and changes nothing in the hive.
11. Syrup never becomes honey, wax or harvest. All that I've poured is in the feeder, in the comb, loose, eaten, or taken out by me.
12. No worker starves while there's syrup in the feeder.
13. If I never press f, the hive is cell for cell as it was before there was a feeder.
14. A harvest and then u, with nothing between them, leave the hive and the journal exactly as they were.
15. A frame goes back at most once, with just the cells that it left with, and no other cell changes.
16. Harvesting a frame that the advice calls spare leaves at least half of the pollen, and no warning of hunger or of food out of reach.
17. Each advised move of a frame of food puts more food in reach, and nobody starves without a warning.

## Other rules
- The year runs from 1 April to 31 March, and ends when that day does.
- "Cell by cell" means that the player can inspect any cell, and scrape out a store or a queen cell.
- The hive is one row of 1 to 10 frames, each of 56 cells. The colony starts on 5, with 130 workers.
- The warm nest is a ball, which moves a frame a day toward a side that has over 20 more cells of brood than the rest of the hive. Brood far outside it dies on days below 18°C, at up to 4 cells a day.
- The ball's heart is 3¼ cells right of its frame's first cell, and 4¼ below it. Every second row is set in by half a cell, and frames hang 2 cells apart.
- Each 100 workers warm the nearest 55 cells, and 3 more for each degree of the day's usual temperature, up to 250 in all. Cells that tie with the last one are warm too.
- Stores are put away before the queen lays, but never in the heart of the nest. Nectar and pollen that find no other empty cell are lost.
- The queen lays up to 9 eggs a day, by the month, and fewer if nurses are short. She lays none from November to January, or without both pollen and either honey or syrup.
- To lay even one egg, she needs 7 nurses. Four older workers stand in for each nurse, so with no nurses she needs 28 workers.
- If the workers are too few for that in a month when she lays, the advice says so, which is just more urgent than having no pollen. After a death of old age, it lists enough workers first among what a colony needs.
- A larva dies on any day when it lacks a nurse, pollen or honey. A fifth of the workers who go without honey die that day.
- If any larva that had a nurse and pollen died today for lack of honey or syrup in reach, the advice about dead larvae gives that cause alone, even once there's food again. Otherwise it blames nurses or pollen.
- A summer worker nurses for 10 days, builds for 9 and forages for 21. Workers age more slowly from October to April.
- Foundation is built only from nectar that's left over from that day's foraging.
- The advice asks for a new frame only on a day with nectar to gather, and with less than half a frame of foundation waiting.
- The advice offers the first frame from the left that can be spared. That's never one with more than half of the hive's cells of pollen, or one whose harvest would at once bring a warning about food, though h still takes those.
- Nectar ripens into honey in 4 days. The Honey figure on the screen counts both, but a harvest counts only ripe honey. It takes the frame away, comb and all, so its nectar, pollen and syrup go too, and its notice says how many cells of each.
- On the hive's page, u puts back the frame that was last harvested, with its cells as they were, so its nectar is no riper. It passes no day, and works in a dead hive too. Its notice gives the frame's cells of ripe honey.
- A frame that's put back gets the number that it had, the frames from there on move one to the right, and the cursor goes to it. The nest stays with the frame that it's on, unless its middle frame was the one taken and no day has passed. Then it returns to that frame.
- Putting a frame back takes its ripe honey off Harvested, and off the journal's count for the day when it was taken. An H stays only if other honey was taken in its column. The charts of the days between stay as they were.
- Only the latest frame is kept. Each harvest replaces it, even one with no honey, and a replay forgets it. A refused harvest or a scrape doesn't affect it.
- u says why and changes nothing if no frame is kept, if the frame was harvested in a year that has ended, or if the hive has 10 frames. The first of those that applies is the reason given.
- The feeder starts empty and holds 20 cells. f pours 5, or tops it up if there's less room, and says how much. It's refused if the colony is dead or the feeder is full. Pouring passes no day and changes no cell.
- On each day of 11°C or more, even in rain, a living colony moves up to 3 cells from the feeder into the comb, after pollen and nectar and before the queen lays. Syrup takes empty cells in the same order as nectar, and what finds no room stays in the feeder.
- Syrup never ripens. A cell of it feeds the bees as a cell of honey does, for every kind of meal, a swarm's included.
- The bees eat loose nectar, then loose syrup, and then open syrup in reach, nearest first, then nectar, then honey, and last a cell from the feeder, which is in reach in any weather. What's left of a cell of syrup stays loose, and is never stored.
- Syrup in the comb or the feeder counts as honey does for the queen's laying, for the month's need, and for the warnings of hunger and of food out of reach. So the advice to harvest counts it too, less any that would go with the frame.
- Scraping syrup adds nothing to the harvest. The Honey figure and the journal's Honey chart leave syrup out, and the hive's page always shows the cells in the comb and in the feeder.
- The advice about hunger says to feed. In October, if the stores are below the need, the advice says by how many cells, and to feed, which is just more urgent than a harvest. No advice says to feed while the feeder is full, though October's still gives the shortfall.
- The warning of food out of reach says to move a frame only if hanging it beside the nest's middle frame, on its own side, would put more cells of food in reach. It names the fullest such frame, or the leftmost of a tie. If there's none, it says that the food in reach is low, and to feed. Either way it slows the clock.
- That warning goes by today's nest if it's cut off from food that it needs, and otherwise by tomorrow's, so it comes before the nest moves away from a frame.
- Pollen gets no warning of its own before it runs out or is out of reach.
- Bees don't fly in rain or below 11°C. Below 11°C they reach food only within two frames of the nest's middle. Each frame adds to the cost of heating.
- Bad weather alone may starve a well-kept colony that isn't fed, so long as the warning of hunger comes first. Wet spells have no limit.
- The colony is crowded with more than 2 workers to 3 built cells. It's short of laying room with fewer warm, empty cells than a day's eggs for that month. They're counted after the queen lays, which is the number that the player sees.
- From April to July, each day with both brings a swarm a day closer. Any other day puts it a day further off. If that makes it due after 31 July, the warning says that it's too late.
- Queen cells appear 5 steps into the warning, and a swarm waits for them. Cutting out all of them sets it back to step 2.
- A queen cell's description speaks of delaying a swarm, and the notice for the last one says that it buys time, only if cutting them out puts off a living colony's swarm that the warning didn't already call too late. The notice says that they still need room only if, after the cut, they're both crowded and short of laying room.
- A swarm takes half of the workers and some honey. No eggs are laid for 18 days, and the queen cells that it leaves can't be cut out.
- The clock drops to slow when queen cells appear or hunger threatens, even by the player's doing. It stops on the guide and the journal, and in a window that's too small.
- The colony dies with its last worker, and so does any brood that's left. Honey that's then taken from the dead hive counts in its last year.
- On 31 March, or when the colony dies, the journal opens. On 31 March the game is paused too: however the player leaves that page, no day passes until they press Space or n on the hive's page.
- The journal keeps every year of this game, and always opens on the current one. Each page says which year it shows.
- In the journal, the left and right arrows turn to the year before and the year after, and do nothing at either end. They're offered only when there's more than one year.
- An earlier year's page is as it stood when 31 March ended, with any honey that was taken or syrup that was poured that day. It says that the colony lived through that year, even if it has died since, and has a full strip of months and no weather.
- Each year's page gives the cells of syrup poured that year, and marks feeding with F, unless another mark needs that column. The feeder carries over into a new year.
- r is offered, and works, only on the page of a year that has reached 31 March or in which the colony died. It starts the same seed from 1 April of year 1, with a fresh journal and an empty feeder. On 31 March the replay starts paused unless the player has unpaused, and on any other day with the clock running.
- r and q don't ask first.
