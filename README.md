# A Year on the Comb

Tend a beehive cell by cell, in a terminal. Eggs, pollen and honey compete for room, and today's crowding changes the workforce three weeks later. Give the bees room before they swarm, take the honey that they can spare, and see them through to the end of March.

    stet build
    tmp/main              # a new year
    tmp/main --seed 1     # the same weather and flowers each time

It needs a terminal of at least 80 by 24, and the miniature frames need 256 colors to be told apart. A year takes six minutes at the slowest speed. Nothing is saved.

The screen shows every frame in miniature, one frame up close, the colony's numbers, a forecast of the workers due in the next 21 days, and two lines of advice.

| Key | What it does |
|-|-|
| arrows | Look at a cell |
| Tab, 1 to 9, 0 | Pick a frame |
| a | Add a frame of bare foundation on its right |
| [ ] | Move the frame left or right |
| h | Harvest the frame, comb and all |
| u | Put back the frame that you last harvested |
| x | Scrape out a cell of stores, or a queen cell |
| f | Pour 5 cells of syrup into the feeder, which holds 20 |
| Space, n, +, - | Pause, step one day, go faster, go slower |
| j | Open the journal, which charts the year so far |
| left, right | In the journal, turn to the year before or the year after |
| r | In the journal, on a year that's over, replay the same seed from the start |
| ?, q | Help, quit |

The bees can eat from the feeder in any weather. On days of 11°C or more they also move up to 3 cells of it into the comb, where syrup takes up room as nectar does. It feeds them as well as honey, but never becomes honey, wax or harvest. The advice says when to feed, and the journal marks it with F.

If you harvest a frame by mistake, or see months later that you took too much, u hangs it back where it was, with its cells as they were. Its honey comes off Harvested and out of the journal. Only the latest frame is kept. It can't go back into a hive of 10 frames, or once the year of its harvest has ended, since that year's page in the journal is final.

On 31 March the game pauses and the journal opens. It keeps every year until you replay or quit.

To see a swarm, use seed 1 and do nothing until the middle of May. To see a hungry spring, leave the hive alone until the end of October, and then harvest frame 1.

This is a toy colony, about a hundredth of the size of a real one. The lengths of the brood stages are real, and the other numbers are tuned for play.

Bad weather alone can starve a well-kept colony that isn't fed, as it does in the first year on about 1 seed in 70, such as seed 69. A warning of hunger comes first, and feeding when the advice says to saves that colony.

## What's proved
These hold for every hive and every day, unless the program hits an internal error (a panic). They're about the game's state: what the screen shows of it, and which key does what, are only tested. `stet prove --list-claims` has their exact words.

The *nest* is the ball of warm cells that NOTES.md describes, and its *heart* is its inner part. Food is *in reach* anywhere at 11°C or more, and otherwise within two frames of the nest's middle. *Loose* food is what the bees are carrying, outside any cell.

- **Cells.** A cell holds one kind of thing, by its type, and the bees fill only empty ones. Over a whole day, nothing takes the place of brood unless it's reported dead, or of a queen cell at all. No more cells of honey, syrup or pollen are refilled than that day's meals had to open.
- **Laying.** Every new egg and queen cell is in a warm cell. The nest's middle stays on the comb, and moves by at most a frame a day, to a side that has brood. The queen lays no more than the month's daily eggs, and none for 18 days after a swarm. She lays only if the hive has pollen, and honey or syrup. She also needs 7 nurses, though four older workers can stand in for each. That she lays as many eggs as she should, the nest's size and when it moves are only tested.
- **Brood and workers.** Brood ages by exactly one day each day: 3 as an egg, 6 as a larva and 12 capped. All that finish the 21 days join the workers, and nobody else does. Workers leave only by old age, hunger or a swarm. The length of their lives is only tested.
- **Deaths.** The brood that's lost in a day is exactly what's reported as chilled or unfed. It's chilled only far outside the nest, and below 18°C. Workers starve only with no honey or syrup in reach and an empty feeder. Larvae go unfed only for that reason, or for lack of nurses or of pollen in reach at feeding time. On a day with no swarm, the cause that's recorded for them is true: honey only if none is in reach, and otherwise nurses or pollen. That honey gets the blame on a day with both causes, how many die, and how many larvae the nurses can feed, are only tested.
- **The forecast.** Tomorrow's is exact. No day's forecast grows as that day comes closer, and it shrinks by no more than the brood that dies. Nothing that the player does to a frame or a cell changes it at once. The total for three weeks ahead is only tested.
- **Swarms.** The urge to swarm has 12 steps, and rises by at most one a day. It rises only from April to July, when the colony is both crowded (more than 2 workers to 3 built cells) and short of laying room (fewer warm, empty cells than the month's daily eggs). Any other day takes it a step back. There's a warning at every step, there are queen cells from the 6th on, and a swarm leaves only after the 12th. Nothing that the bees or the player do makes it due sooner than the warning said.
- **The clock** is set to slow when queen cells join the swarm warning, and when the advice begins to warn of hunger or of food out of reach, whether the bees or the player caused it. It isn't slowed again when one of those two warnings about food turns into the other. It's paused whenever 31 March comes. Judging when hunger threatens, timing the days, and that the game stays paused until Space or n are only tested.
- **The advice.** A frame that it calls spare can be harvested, and that leaves at least half of the cells of pollen, and no warning of hunger or of food out of reach. Where the nest's middle will be tomorrow is worked out exactly. When the queen can't lay in her season for lack of workers or food, it never gives lesser news, such as a harvest or the month's usual lines. It says that there are too few workers only when that's so. That it offers a frame when there is one, that its warnings go by tomorrow's nest too, and which warning it gives are only tested.
- **The journal** has each day of the game once, in its own year, and each cell of honey that's harvested and not put back is counted once, in the year when it was taken, as is each cell of syrup that's poured. A year's record is kept as it stood when 31 March ended, and nothing changes or loses it, short of a replay or quitting. Turning to another year changes only the page. Each day's other figures, and that no day passes while the journal is open, are only tested.
- **Frames.** Adding or moving a frame changes no cell. A harvest is refused just when the frame has brood or a queen cell, or is the last one, and otherwise gives exactly that frame's ripe honey. None of the three changes the urge to swarm, the workers, the loose food or the feeder.
- **Putting back.** A harvest and then u leave the hive and the journal exactly as they were. Only the latest frame is kept, and it goes back at most once. u is refused just when no frame is kept, the year of its harvest has ended or the hive has 10 frames, and then it leaves the hive and the journal alone.
- **A frame that's put back** has the cells and the number that it left with, and no other cell changes. Its ripe honey comes off Harvested and off the journal's count for the day when it was taken, and the rest of the journal stays the same. If it was the nest's middle frame and no day has passed, the nest returns to it. Otherwise the nest stays with the frame that it's on.
- **Scraping** empties just the one cell, and never takes worker brood. It adds one cell to the harvest if that was ripe honey, and otherwise none. It changes the urge only by cutting out the last queen cell.
- **Honey.** Each day, the honey and nectar change by exactly what was gathered, less what was eaten, made into wax or turned away. What's gathered is what the foragers can bring home in that day's weather. What's eaten, with any syrup, is never more than the day's meals, and wax is paid for just the cells that were built. Only loose nectar is turned away, and only if no cell outside the heart of the nest is empty when the bees come to store it.
- **Pouring** adds 5 cells to the feeder, or as many as fit in its 20, and changes no cell. It's refused just when the feeder is full or the colony is dead.
- **Syrup.** Each day, the syrup in the feeder, in the comb and loose falls by exactly what's eaten, so none becomes honey or wax. Otherwise it leaves only with a harvested frame or a scraped cell, and adds nothing to the harvest. A frame that's put back brings its own syrup with it. No worker starves while there's syrup in the feeder. The bees store at most 3 cells a day, only at 11°C or more, and never in the heart of the nest. In a meal, they eat loose nectar before syrup, open no honey while there's syrup loose or in the comb within reach, and open the feeder last. That they store it on every mild day, and which cells they fill or open, are only tested.

## What's only tested
The screen and its keys, including that a key acts on the frame or cell under the cursor; the weather and the flowers; the workers' jobs; the journal's charts and summary; and the rest of the advice. The warm cells are compared with two pictures and with a plain model that shares no code with the program, and meals with a model that eats one load at a time.

Games of random play check that the screen shows every swarm, gives a colony's true cause of death, and asks only for frames that the bees can build. Random keys around 31 March check that the pause holds, that reading the journal leaves the hive alone, and that the old year's page stays the same. Hives with shuffled frames check that nobody starves without a warning, that each advised move puts more food in reach, and that dead larvae are blamed on honey just when feeding would have saved some. Queen cells are cut out on each day of six games, to check what the screen promises of that. Games with random feeding keep their own books of the syrup, and check that no advice says to feed while the feeder is full. Games that put frames back at random remember each frame and each day's harvest for themselves.

That a hive that's never fed is as it was before there was a feeder is tested on 24 games of up to two years, against hashes from that version. Six more games, with feeding and frames put back, have a hash too.

Tests also play whole years with seeds 1 to 20, in which an untended colony swarms but survives, following the advice brings a harvest with no swarm, and a greedy autumn leads to a hungry spring. That doesn't hold for every seed, since bad weather can starve a colony. On those seeds and on 69, nobody starves if the advice to feed is followed too. Indexes and arithmetic that the compiler couldn't prove safe are checked at run time.
