# Notes
*Food* means honey, nectar or syrup, and never pollen. *Loose* food is what the bees are carrying, outside any cell.

## Rules that must always hold
1. A cell holds one kind of thing, and the bees never put one thing on top of another.
2. Every new worker has spent 3 days as an egg, 6 as a larva and 12 capped.
3. The queen lays only in warm, empty cells.
4. The bees only move toward a swarm when they're crowded and short of laying room, and I'm warned for 12 days before one leaves.
5. The forecast is honest: workers emerge on the day that it says, unless they die first.
6. Adding or moving a frame changes no cell. A harvest never takes brood, and gives me just the ripe honey on that frame.
7. A frame goes back at most once, with just the cells that it left with, and no other cell changes. If nothing came between the harvest and u, the hive and the journal are exactly as they were.
8. Honey never appears from nowhere or vanishes unexplained.
9. Syrup never becomes honey, wax or harvest. All that I've poured is in the feeder, in the comb, loose, eaten, or taken out by me.
10. Nobody starves without a warning, or while there's syrup in the feeder.
11. Each advised move of a frame puts more food in reach. Each advised harvest leaves at least half of the pollen, and no warning of hunger or of food out of reach.
12. The journal counts every day and every harvest in exactly one year. Once a year has ended, nothing that the bees or I do changes or loses its page, short of a replay or quitting.
13. Reading the journal passes no day and changes nothing in the hive.

## Other rules

### The nest
- The hive is one row of 1 to 10 frames, each of 56 cells. The colony starts on 5, with 130 workers.
- The warm nest is a ball, which moves a frame a day toward a side that has over 20 more cells of brood than the rest of the hive. Brood far outside it dies on days below 18°C, at up to 4 cells a day.
- The ball's center is 3¼ cells right of its frame's first cell, and 4¼ below it. Every second row is set in by half a cell, and frames hang 2 cells apart. Its *heart* is its inner part.
- Each 100 workers warm the nearest 55 cells, and 3 more for each degree of the day's usual temperature, up to 250 in all. Cells that tie with the last one are warm too.

### Brood and workers
- The queen lays up to 9 eggs a day, by the month, and none from November to January, or without both pollen and food. Each egg of the day takes 7 nurses. Four older workers stand in for a nurse, so with no nurses even one egg takes 28 workers.
- A larva dies on any day when it lacks a nurse, pollen or food. One that lacked a nurse or pollen died of that, even if it had no food either, since feeding wouldn't have saved it.
- A fifth of the workers who go without food die that day.
- A summer worker nurses for 10 days, builds for 9 and forages for 21. Workers age more slowly from October to April.
- Foundation is built only from nectar that's left over from that day's foraging.
- The colony dies with its last worker, and so does any brood that's left. Honey that's then taken from the dead hive counts in its last year.

### Food and pollen
- Bees don't fly in rain or below 11°C, and wet spells have no limit. Below 11°C they reach only the feeder and the cells within two frames of the nest's middle. Each frame adds to the cost of heating.
- Each day the bees store pollen, then nectar, then syrup, and then the queen lays. They store nothing in the heart of the nest. Pollen and nectar that find no other empty cell are lost.
- Nectar ripens into honey in 4 days. The Honey figure and the journal's Honey chart count both, and leave syrup out.
- The feeder starts empty, and carries over into a new year. f tops it up if there's room for fewer than 5 cells, and says how much it poured. It passes no day, and is refused if the colony is dead or the feeder is full.
- A living colony stores syrup even in rain. Syrup takes empty cells in the same order as nectar, and what finds no room stays in the feeder.
- A cell of syrup, in the comb or the feeder, counts as a cell of honey does: for every meal, a swarm's included, for the queen's laying, for the month's need and for the advice. The hive's page always shows how much is in each place.
- The bees eat loose honey and nectar, then loose syrup, and then open syrup in reach, nearest first, then nectar, then honey, and last a cell from the feeder. What's left of a cell of syrup stays loose, and is never stored.

### Swarms
- The colony is crowded with more than 2 workers to 3 built cells. It's short of laying room with fewer warm, empty cells than a day's eggs for that month. They're counted after the queen lays, which is the number that the player sees.
- Each day of the season with both brings a swarm a day closer. Any other day puts it a day further off. If that makes it due after 31 July, the warning says that it's too late.
- Queen cells appear 5 steps into the warning, and a swarm waits for them. Cutting out all of them sets it back to step 2.
- A queen cell's description speaks of delaying a swarm, and the notice for the last one says that it buys time, only if cutting them out puts off a living colony's swarm that the warning didn't already call too late. The notice says that they still need room only if, after the cut, they're both crowded and short of laying room.
- A swarm takes some food with it, and the queen cells that it leaves can't be cut out.

### Harvesting and putting back
- A harvested frame's nectar, pollen and syrup go with it, and the notice says how many cells of each.
- Each harvest replaces the kept frame, even one with no honey, and a replay forgets it. A refused harvest or a scrape doesn't affect it.
- u works on the hive's page, even in a dead hive, and passes no day. If it's refused, it changes nothing, and gives the first reason that applies: no frame is kept, the year has ended, or the hive is full.
- A frame that's put back gets the number that it had, the frames from there on move one to the right, and the cursor goes to it. Its nectar is no riper, and the notice gives its cells of ripe honey. The nest stays with the frame that it's on, unless its middle frame was the one taken and no day has passed. Then it returns to that frame.
- That honey comes off the journal's count for the day when it was taken. An H stays only if other honey was taken in its column, and the charts of the days between stay as they were.

### The advice
- The warning of food out of reach goes by today's nest if that's cut off from food that it needs, and otherwise by tomorrow's, where the next meal is eaten. So it may name a frame that's still in reach today.
- That warning says to move a frame only if hanging it beside the nest's middle frame, on its own side, would put more cells of food in reach. It names the fullest such frame, or the leftmost of a tie. If there's none, it says that the food in reach is low, and to feed.
- The warning of hunger says to feed. So does October's advice, if the food is below the need, and it says by how many cells. That's just more urgent than a harvest. No advice says to feed while the feeder is full, though October's still gives the shortfall.
- If the workers are too few for the queen to lay in a month when she would, the advice says so, which is just more urgent than having no pollen. After a death of old age, it lists enough workers first among what a colony needs.
- If any larva died today for lack of food, the advice about dead larvae gives that cause alone, even once there's food again. Otherwise it blames nurses or pollen.
- The advice asks for a new frame only on a day with nectar to gather, and with less than half a frame of foundation waiting.
- It offers the first frame from the left that can be spared, counting the food that would be left. h still takes a frame that can't be spared.
- Pollen gets no warning before it runs out.

### The clock and the journal
- A new danger slows the clock even if the player caused it, but one warning about food that turns into the other doesn't. The clock stops on the guide and the journal, and in a window that's too small.
- The year runs from 1 April to 31 March, and ends when that day does. However the player leaves the journal on 31 March, no day passes until they press Space or n on the hive's page.
- The journal also opens when the colony dies. It always opens on the current year, and each page says which year it shows. The arrows are offered only when there's more than one year, and do nothing at either end.
- An earlier year's page includes any honey that was taken or syrup that was poured on its 31 March. It says that the colony lived through that year, even if it has died since, and has a full strip of months and no weather.
- Each page gives the cells of syrup poured that year. Any other mark takes the column from an F.
- r is offered, and works, only on the page of a year that has reached 31 March or in which the colony died. It starts from 1 April of year 1, with a fresh journal and an empty feeder. On 31 March the replay starts paused unless the player has unpaused, and on any other day with the clock running.
