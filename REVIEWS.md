# Reviews

## 8 January 2027, at 1396aa3
There are two bugs, both in what the screen tells the player. I found no panic, and no break in the 15 rules of NOTES.md.

Each case below was seen in the built program. Start it with the seed that's given, or else `--seed 1`, and press Space twice, which opens the hive and pauses it. Step to a date with n, and close the journal with j when it opens.

### Bugs
1. **Once I feed a starving colony, the advice gives a false cause for its dead larvae.**
   - Input: press `1h` on 31 October, which is README.md's hungry spring. On 28 March the advice says "Feed with f". Press f. Pressing u instead does the same.
   - Right answer: the advice says that the larvae died for lack of honey, or gives no cause. 24 died that day with Honey at 0. There were 84 nurses and 30 cells of pollen, all in reach at 13°C. If f is pressed on 27 March, none die.
   - What it did: "Larvae have died today, for lack of nurses or of pollen within their reach. In the cold, keep a frame with pollen on it beside the brood." That teaches a beginner the wrong cause of the hungry spring, which SPEC.md wants the game to explain. The same harvest leads to it on seeds 2, 3, 4 and 6, with u or a full feeder.
2. **In a dead hive, h and x speak of dead brood as if it were alive.** This is rare, since few colonies die with brood left.
   - Input: with seed 3, press `1h` four times on 31 January. The colony dies on 2 June of year 2. On the hive's page, the cell under the cursor reads "Dead brood. No workers were left to keep it warm." Press h, and then x.
   - Right answer: each key works, or is refused for a true reason, which for h here is that it's the last frame. NOTES.md says that the brood dies with the last worker, and no more days pass.
   - What it did: h says "That frame has brood on it. Wait until it has all emerged." x says "That's a future worker. Leave it be."

### For the owner to decide
- **The advice to move a frame can go round in a circle.** When the stores are low and spread over too many frames, each move pushes another frame out of reach, and "Move that frame … or they'll starve" stays. In the case below one f ends it, but NOTES.md has this warning never say to feed. A player who followed all advice for three years met it on 11 of 200 seeds, though nobody starved. Should it say to feed when moving can't help? With seed 40, type the keys below, where N is ten presses of n. Then, on 15 April of year 2, every `1]]` brings the same advice.

      Nn1annnnnnnnn5aNNnnnnnnnn2aNNNNnnnnnnn6ann3annnnnnnn1hnnnn3annnnn1hnnnnnnnn1hNnnnnn1hnnnnnnn1ann1hnnnnn6hNnnn1aNNNn6hNNNNNNNNNNNNNNnnnnn1]]NNnnnnjNnnnnn

- **The clock doesn't slow when one warning about food turns into the other.** Press `1h3a` on 1 December. On 26 January, frame 5 is out of reach. Press `++5h` and Space: the advice is now "The colony is hungry", and the clock is still fast.
- **A slip of h can still lose a frame for good,** in three ways that NOTES.md allows. `1hh` on 1 December takes two frames, since the cursor lands on the next one, and u can't bring back the first, with its 55 cells. `1hn` on 31 March ends the year, so u is refused (the open question in NOTES.md). In a hive of 10, `1ha` leaves no room, and making room replaces the kept frame.
- **One key erases every year, without asking.** r does it on any earlier year's page, even in the middle of a living colony's year. So does q, which is beside a, 1 and Tab.
- **A replay on 31 March doesn't always start paused,** though NOTES.md says that it does. When that day's journal opens, press Space twice and then at once j and r. The replay is running. The player did unpause, so it may be the note that should change.

### What I tried
- In the built program, on a terminal: the ticket's hungry spring and dead hive, h and u twice, u after a refused harvest, a full hive, the year's end and replays. Also the lowest and highest seeds, bad seeds, no terminal, windows of 40 by 10 and 500 by 200, pasted text, Alt and non-ASCII keys, a held arrow, and stopping the process for five seconds.
- In tests that aren't committed: 600 games of random play with every action on the hive, 308,352 days in all. Nobody starved or swarmed without a warning, and no notice was too long for its line.
- Following the advice for a year on seeds 1 to 700. None swarmed. Workers starved on 7 seeds without feeding, and on none with it.
