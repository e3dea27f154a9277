# A Year on the Comb

Tend a beehive cell by cell, in a terminal. Eggs, pollen and honey compete for room, and today's crowding changes the workforce three weeks later. Give the bees room before they swarm, take the honey that they can spare, and see them through to the end of March.

    stet build
    tmp/main              # a new year
    tmp/main --seed 1     # the same weather and flowers each time

It needs a terminal of at least 80 by 24, and looks best with 256 colors. A year takes six minutes at the slowest speed. Nothing is saved.

The screen shows every frame in miniature, one frame up close, the colony's numbers, a forecast of the workers due in the next 21 days, and two lines of advice.

| Key | What it does |
|-|-|
| arrows | Look at a cell |
| Tab, 1 to 9, 0 | Pick a frame |
| a | Add a frame of bare foundation on its right |
| [ ] | Move the frame left or right |
| h | Harvest the frame, comb and all |
| x | Scrape out a cell of stores, or a queen cell |
| Space, n, +, - | Pause, step one day, go faster, go slower |
| j | Chart the year so far |
| ?, q | Help, quit |

To see a swarm, use seed 1 and do nothing until the middle of May. To see a hungry spring, leave the hive alone until the end of October, and then harvest frame 1.

This is a toy colony, about a hundredth of the size of a real one. The lengths of the brood stages are real, and the other numbers are tuned for play.

## What's proved
- A cell holds one kind of thing, by its type. Food is stored, and eggs are laid, only in empty cells, and every new egg is in a warm one. Which cells are warm is only tested.
- Brood ages by exactly one day each day: 3 as an egg, 6 as a larva and 12 capped. A day adds no workers but those that have finished all 21.
- The urge to swarm rises by at most one step a day, and only when the colony is both crowded and short of laying room. A swarm leaves only after the 12th step, and there's a warning at every step. Measuring the crowding and the room, and putting the warning on the screen, are only tested.
- Tomorrow's forecast is exact, and no day's forecast grows as that day comes closer. That it shrinks only when brood dies is only tested, and so is the total for three weeks ahead.
- Adding or moving a frame changes no cell. A harvest is refused just when the frame has brood or a queen cell, or is the last one, and otherwise gives exactly that frame's ripe honey. Scraping never takes worker brood.
- Each day, the honey and nectar change by exactly what was gathered, less what was eaten, made into wax or turned away for lack of room.

## What's only tested
The screen and its keys, the weather, the workers' jobs, chilling, hunger and the advice. Tests also play whole years with 20 seeds, in which an untended colony swarms but survives, following the advice brings a harvest with no swarm, and a greedy autumn leads to a hungry spring. Indexes and arithmetic that the compiler couldn't prove safe are checked at run time.
