// The page that the game opens on, which explains the bees and the keys.
import extra/tui { Frame }
import ./cell { Cell, brood_days }
import ./comb_view
import ./palette { heading, muted, plain }

const left = 4

const story = """
  The queen lays only in warm, empty cells, and pollen and honey want those
  cells too. Crowd her out today, and you'll lack workers in three weeks.
  If the workers are crowded as well, half of them leave in a swarm. Give
  them room, take the honey that they can spare, and see them through March.
  Syrup saves a hungry colony, but it takes the queen's room and isn't honey.
  """

const keys: List<(Text, Text)> = [
  ("arrows", "look at a cell"),
  ("tab 1-0", "pick a frame"),
  ("a", "add a frame on its right"),
  ("[ ]", "move it left or right"),
  ("h", "harvest it, comb and all"),
  ("u", "put back last harvested frame"),
  ("x", "scrape out one cell"),
  ("f", "feed 5 cells of syrup"),
  ("space", "pause"),
  ("n", "step one day"),
  ("+ -", "faster or slower"),
  ("j", "journal; arrows turn years"),
  ("?", "this page"),
  ("q", "quit"),
]

const keys_per_column = 7

pub fn draw(edit screen: Frame) {
  screen.put(left, 4, "A YEAR ON THE COMB", heading)
  palette.put_lines(edit screen, left, 5, story, plain)

  for age in 0..brood_days {
    comb_view.draw_cell(edit screen, left + 3 * age, 11, Cell.brood(age).kind(), true)
  }

  screen.append(" → worker", plain)
  screen.put(left, 12, "egg: 3   larva: 6          capped: 12 days", muted)

  for at, (key, meaning) in keys {
    screen.put(left + at / keys_per_column * 40, 14 + at % keys_per_column, key.pad_end(9), heading)
    screen.append(meaning, plain)
  }

  comb_view.draw_legend(edit screen, 22)
}
