# A Year on the Comb

This is a terminal game for beginning beekeepers. You tend a small colony from April to March, and can see what's in every cell. Eggs, pollen and honey compete for room, so today's crowding changes the workforce three weeks later. The game shows how that leads to a swarm, or to a hungry spring.

The colony is about a hundredth of the size of a real one. The lengths of the brood stages are real, and the other numbers are tuned for play.

    stet build
    tmp/main              # a new year
    tmp/main --seed 1     # the same weather and flowers each time

It needs a terminal of at least 80 by 24, with 256 colors. A year takes six minutes at the slowest speed. Nothing is saved.

## How to play a year
The game opens on a short guide, and Space takes you to the hive. There you see every frame in miniature, one frame up close, the colony's numbers, and a forecast of the workers due in the next 21 days. Two lines of advice at the bottom say what matters most today.

1. **In spring, give the bees room.** If they're crowded and the queen has nowhere to lay, half of them leave in a swarm. You get 12 days of warning. Add frames beside the brood, while there's nectar to build them with.
2. **In summer, take what they can spare.** The advice names a frame when it's heavy with ripe honey.
3. **In autumn, leave enough for the winter.** The Honey figure shows the need beside it. If they're short, feed them syrup.
4. **In winter, keep their food close.** In the cold, the bees can reach only two frames to each side of the nest's middle. March is the hungriest month.
5. **On 31 March, read the journal.** The game pauses there. You can carry on into another year, or replay the same weather. The journal keeps every year until you replay or quit.

| Key | What it does |
|-|-|
| arrows | Look at a cell |
| Tab, 1 to 9, 0 | Pick a frame |
| a | Add a frame of bare foundation on its right |
| [ ] | Move the frame left or right |
| h | Harvest the frame, comb and all |
| u | Put back the frame that you last harvested |
| x | Scrape out a cell of honey, nectar, syrup or pollen, or a queen cell |
| f | Pour 5 cells of syrup into the feeder, which holds 20 |
| Space, n, +, - | Pause, step one day, go faster, go slower |
| j | Open the journal, which charts the year so far |
| left, right | In the journal, turn to the year before or the year after |
| r | In the journal, on a year that's over, replay the same seed from the start |
| ?, q | Help, quit |

The bees can eat from the feeder in any weather. On days of 11°C or more they also move up to 3 cells of it into the comb, where syrup takes up room as nectar does. It feeds them as well as honey, but never becomes honey, wax or harvest. The advice says when to feed, and the journal marks it with F.

If you take too much, u hangs the last frame back where it was, even months later. Its honey comes off Harvested and out of the journal. It can't go back into a hive of 10 frames, or once the year of its harvest has ended.

## An example
Run `tmp/main --seed 1`, and press these keys.

| Press | The date is then | And the screen says |
|-|-|-|
| Space twice, quickly | 1 April | `paused` |
| n, 31 times | 2 May | `Queen cells! Half of the colony could leave in 7 days.` |
| 3, then a | 2 May | `You hung a frame of bare foundation. Move it with [ and ].` |
| n | 3 May | `Queen cells! Calmer today, but could leave in 8 days.` |
| n, 25 times | 28 May | `The colony has swarmed! Half of the workers left with the old queen.` |
| n, 18 times | 15 June | `Frame 1 is heavy with ripe honey, and the bees can spare it.` |
| 1, then h | 15 June | `You took 47 cells of honey, leaving 127. Lost: 3 nectar, 2 pollen.` |

One frame only put the swarm off. Left alone, this colony swarms on 9 May. To see a hungry spring, start again, leave the hive alone until 31 October, and then harvest frame 1.

## Limits
- r and q don't ask first, and a second harvest loses the first frame for good.
- Pollen that's out of reach gets no warning until larvae die.
- Advised harvests can leave the hive with fewer cells than October's need.
- In a dead hive, h and x refuse dead brood as if it were alive.
- Bad weather alone can starve a well-kept colony that isn't fed. That happens in the first year on about 1 seed in 70, such as seed 69. A warning of hunger comes first, and feeding when the advice says to saves that colony.

## What's proved
The compiler proves that these hold for every hive and every day, unless the program stops with an internal error. They're about the game's state, and not about what the screen shows of it. `stet prove --list-claims` prints their exact words, and many smaller ones.

**The bees**
- A cell holds one kind of thing, and the bees fill only empty cells.
- Every new egg is in a warm cell. The queen lays no more than the month's daily eggs, and none for 18 days after a swarm.
- Every new worker has spent 3 days as an egg, 6 as a larva and 12 capped. Any brood that's lost on the way is counted as chilled or unfed.
- Tomorrow's forecast is exact. A later day's never grows, and shrinks by no more than the brood that dies.
- The bees move toward a swarm only from April to July, when they're both crowded and short of laying room. A swarm leaves only after 12 days of warning, and never sooner than the warning said.
- Workers starve only when there's no honey, nectar or syrup in their reach, and the feeder is empty.
- As a day passes, the honey and nectar change by just what was gathered, less what was eaten, made into wax or turned away. The syrup falls by just what was eaten.

**What you do**
- Adding or moving a frame changes no cell, and nor does pouring syrup.
- A harvest gives just the ripe honey on that frame. It's refused just when the frame has brood or a queen cell, or is the last one.
- A scrape empties one cell, and never takes worker brood. It adds to the harvest only if that was ripe honey.
- A frame goes back at most once, with the cells that it left with. A harvest and then u leave the hive and the journal exactly as they were.

**The advice, the clock and the journal**
- Harvesting a frame that the advice calls spare leaves at least half of the pollen, and no warning of hunger or of food out of reach.
- The clock drops to slow when one of those warnings comes after a time with neither, and when queen cells join the swarm warning. It pauses whenever 31 March comes.
- The journal counts each day once, in its own year. It does the same for each cell of syrup that's poured, and each cell of honey that's harvested and not put back. Once a year has ended, its record never changes, short of a replay or quitting.

## What's only tested
Everything else is checked only on the games that the tests play.

- **The screen and the keys** are tested by pressing keys, both chosen and random, and reading the screen back. That includes the journal's charts, how long a day lasts, and that no day passes while the journal is open.
- **The numbers** are tested by examples: the weather, the flowers, the workers' jobs and lives, how many eggs are laid, how many bees die, and the forecast's total for three weeks. The size of the warm nest is compared with a plain model, and so is the choice of cells for a meal.
- **The rest of the advice** is tested on hives that have been shuffled or mistreated at random. There, nobody starves without a warning, each advised move puts more food in reach, and dead larvae are blamed on the right cause.
- **The game's balance** is tested on seeds 1 to 20. A colony that's left alone swarms but survives, following the advice brings a harvest with no swarm, and a greedy autumn leads to a hungry spring. That doesn't hold for every seed.
- **That a seed and its keys give the same hive as in earlier versions** is tested on 30 games of up to two years.

The gate for a change is `stet prove --thorough`, and then `stet test --thorough --scripts`. NOTES.md has the game's other rules, and AGENTS.md says where the code is.
