# Reviews

## 8 January 2027, at 1396aa3
There are two bugs, both in what the screen tells the player. I found no panic, and no break in the 15 rules of NOTES.md.

Each case below was seen in the built program. Start it with the seed that's given, or else `--seed 1`, and press Space twice, which opens the hive and pauses it. Step to a date with n, and close the journal with j when it opens.

### Bugs
1. **Once I feed a starving colony, the advice gives a false cause for its dead larvae.**
   - Input: press `1h` on 31 October, which is README.md's hungry spring. On 28 March the advice says "Feed with f". Press f. Pressing u instead does the same.
   - Right answer: the advice says that the larvae died for lack of honey, or gives no cause. 24 died that day with Honey at 0. There were 84 nurses and 30 cells of pollen, all in reach at 13°C. If f is pressed on 27 March, none die.
   - What it did: "Larvae have died today, for lack of nurses or of pollen within their reach. In the cold, keep a frame with pollen on it beside the brood." That teaches a beginner the wrong cause of the hungry spring, which SPEC.md wants the game to explain. The same harvest leads to it on seeds 2, 3, 4 and 6, with u or a full feeder.
2. **In a dead hive, h and x speak of dead brood as if it were alive.** This is rare, since few colonies die with brood left.
   - Input: with seed 3, press `1h` four times on 31 January. The colony dies on 2 June of year 2. On the hive's page, the cell under the cursor reads "Dead brood. No workers were left to keep it warm." Press h, and then x.
   - Right answer: each key works, or is refused for a true reason, which for h here is that it's the last frame. NOTES.md says that the brood dies with the last worker, and no more days pass.
   - What it did: h says "That frame has brood on it. Wait until it has all emerged." x says "That's a future worker. Leave it be."

### For the owner to decide
- **The advice to move a frame can go round in a circle.** When the stores are low and spread over too many frames, each move pushes another frame out of reach, and "Move that frame … or they'll starve" stays. In the case below one f ends it, but NOTES.md has this warning never say to feed. A player who followed all advice for three years met it on 11 of 200 seeds, though nobody starved. Should it say to feed when moving can't help? With seed 40, type the keys below, where N is ten presses of n. Then, on 15 April of year 2, every `1]]` brings the same advice.

      Nn1annnnnnnnn5aNNnnnnnnnn2aNNNNnnnnnnn6ann3annnnnnnn1hnnnn3annnnn1hnnnnnnnn1hNnnnnn1hnnnnnnn1ann1hnnnnn6hNnnn1aNNNn6hNNNNNNNNNNNNNNnnnnn1]]NNnnnnjNnnnnn

- **The clock doesn't slow when one warning about food turns into the other.** Press `1h3a` on 1 December. On 26 January, frame 5 is out of reach. Press `++5h` and Space: the advice is now "The colony is hungry", and the clock is still fast.
- **A slip of h can still lose a frame for good,** in three ways that NOTES.md allows. `1hh` on 1 December takes two frames, since the cursor lands on the next one, and u can't bring back the first, with its 55 cells. `1hn` on 31 March ends the year, so u is refused (the open question in NOTES.md). In a hive of 10, `1ha` leaves no room, and making room replaces the kept frame.
- **One key erases every year, without asking.** r does it on any earlier year's page, even in the middle of a living colony's year. So does q, which is beside a, 1 and Tab.
- **A replay on 31 March doesn't always start paused,** though NOTES.md says that it does. When that day's journal opens, press Space twice and then at once j and r. The replay is running. The player did unpause, so it may be the note that should change.

### What I tried
- In the built program, on a terminal: the ticket's hungry spring and dead hive, h and u twice, u after a refused harvest, a full hive, the year's end and replays. Also the lowest and highest seeds, bad seeds, no terminal, windows of 40 by 10 and 500 by 200, pasted text, Alt and non-ASCII keys, a held arrow, and stopping the process for five seconds.
- In tests that aren't committed: 600 games of random play with every action on the hive, 308,352 days in all. Nobody starved or swarmed without a warning, and no notice was too long for its line.
- Following the advice for a year on seeds 1 to 700. None swarmed. Workers starved on 7 seeds without feeding, and on none with it.

## 8 January 2027, at bec7646
This second review looked mostly at whether the advice is true, and at what comes of following it. There are three bugs. The first costs the player brood, and the others are false messages. I found no panic. The code hasn't changed since the review above, so its findings stand.

Each case was seen in the built program, started and stepped as above.

### Bugs
1. **The advice says to harvest the frame that holds all of the hive's pollen, and larvae die of it.**
   - Input: with seed 7, press `1a` on 1 April. On 15 March the advice is "Frame 1 is heavy with ripe honey, and the bees can spare it." Press `1h`, as it says.
   - Right answer: it doesn't call that frame spare. The frame has the last 10 cells of pollen, there are larvae to feed, and it's too cold to fly. The game's own advice elsewhere is "In the cold, keep a frame with pollen on it beside the brood". After `1]` in place of `1h`, no more larvae die, and there are 80 cells of brood on 31 March.
   - What it did: the advice turns at once to "There's no pollen to feed larvae, so the queen has stopped laying." By 31 March, 27 more larvae have died, and 8 cells of brood are left. It still says to harvest that frame after `1]`.
   - It's common: after `1a` on 1 April, it offers the last pollen in the first year on 12 of seeds 1 to 25. With seed 3 on 16 March, the harvest kills 5 larvae, and doing nothing kills none. With seed 24 on 31 July, 42 die in place of 21.
2. **When there are too few workers for the queen to lay, the advice never says so, and then blames things that the colony had.**
   - Input: with seed 1, press `1h` on 31 October. On 15 April of year 2, with 5 workers left, press f four times. Run on to 26 May, when the colony dies.
   - Right answer: it says that there are too few workers to raise brood. By NOTES.md, that's all that stops the queen here. Every day she has 30 or more cells of pollen, about 19 of syrup, and a Laying room of 3 or more.
   - What it did: no egg is laid in those 41 days, and there's no warning. All through May it says "The queen is at her busiest". At the end it explains the death by "To replace them, a colony needs pollen, honey and warm, empty cells."
3. **Cutting out the last queen cell says that the bees need room when they don't.**
   - Input: with seed 64, leave the hive alone until 5 August. Press x, down, x, left, x.
   - Right answer: it says that the last one is gone, and no more. The colony isn't crowded (184 workers, Standing room 186) or short of cells (Laying room 22, for 4 eggs a day), and there's no swarm to delay.
   - What it did: "It buys a few days, but they still need room", just above "it's too late in the year for them to leave". Before the cuts, the cell's description says "Cut them all out with x to delay a swarm."

### For the owner to decide
- **Should pollen that's running out, or out of reach, have a warning as honey does?** Pollen out of reach is mentioned only once larvae have died. I had a player add, harvest, feed and move honey as advised for four years. On 52 of 200 seeds, a March day killed 10 or more larvae with no warning the day before. In bug 1's game with seed 7, doing nothing after `1a` loses 73 larvae by 31 March.
- **The advice to harvest can leave a hive too small for its winter's need.** With seed 1, it asks for `1h` on 10 June and `4h` on 17 June. That leaves 168 cells, and October's need is 175. On 1 October it says that the stores are 97 cells short, and to feed. With f each day, the feeder is full by 10 October, the queen has no room, and they're still 52 short. Nobody starves if the player goes on feeding as told.
- **The advice to harvest counts honey that's out of reach.** So in a wide hive, "the bees can spare it" can turn straight into "Move that frame … or they'll starve". A player who hung each new frame in the middle of the brood met that on 4 of 200 seeds in four years.
- **With 16 colors, the miniature frames can't tell brood from room or stores.** Under `TERM=xterm` or `TERM=linux`, with COLORTERM empty, capped brood and warm, empty cells are the same red, larvae and syrup the same blue, and nectar and honey the same yellow. With NO_COLOR, every miniature looks the same. The close-up still has its marks, and README.md says only that the game "looks best" with 256.

### What I tried
- In the built program, on a terminal: 32 control keys, function keys and terminal replies, none of which changed the screen; Ctrl-Z and `fg`; Ctrl-C; and six settings of color and locale. No days passed or were made up after three seconds in the journal, the guide, a pause or a small window. An arrow whose bytes come 0.1 s apart is read as Escape and `[`, and so moves a frame, but at 0.04 s it doesn't.
- In a caller that isn't committed: nine kinds of player on seeds 1 to 200, for up to four years each, which is 2.3 million days. Each day's advice was compared with the hive, and advised harvests were played out both ways.
- In those games, the total for three weeks ahead, which is only tested, was always exact unless brood died, workers starved or a swarm left. The journal's summary fitted the screen after every swarm, even with three in a year.
