// The cells in color: every frame in miniature, and one frame up close.
import extra/tui { Frame, Style }
import ./cell { Kind, brood_days }
import ./comb { Place, Spot }
import ./hive { Hive }
import ./palette { heading, ink, muted, patch, plain }

const warm_color = 88
const cool_color = 238

// Each kind has a mark as well as a color, for those who can't see the colors.
table look(kind: Kind, is_warm: Bool) -> (Str, u8) {
  :bare       | _     => ("·", 234)
  :empty      | true  => ("~", warm_color)
  :empty      | false => ("o", cool_color)
  :egg        | _     => ("i", 231)
  :larva      | _     => ("c", 153)
  :capped     | _     => ("●", 137)
  :queen_cell | _     => ("Q", 201)
  :pollen     | _     => ("*", 70)
  :nectar     | _     => ("-", 228)
  :honey      | _     => ("=", 214)
  :syrup      | _     => ("%", 99)
}

pub fn color_of(kind: Kind) -> u8 { look(kind, true).1 }

fn color_at(hive: Hive, place: Place) -> u8 {
  look(hive.comb.cells[place].kind(), hive.nest.is_warm(place)).1
}

fn cell_style(kind: Kind, is_warm: Bool) -> Style {
  style = patch(look(kind, is_warm).1)
  if kind is :bare | :empty {
    Style { ..style, color: :numbered(if is_warm { 167 } else { 243 }) }
  } else {
    style
  }
}

// This takes six rows: the frames' top bars, four of cells, and the warmth of each frame.
pub fn draw_hive(edit screen: Frame, top: Int, hive: Hive, selected: Size) {
  for frame in 0..comb.max_frames {
    left = frame * (comb.columns + 1)
    if frame >= hive.comb.frame_count() {
      screen.put(left, top, "╌".repeat(comb.columns), ink(cool_color))
    } else {
      if frame == selected {
        screen.put(left, top, " ▸ {frame + 1}".pad_end(5) + "◂ ", Style {
          ..patch(230),
          bold: true,
        })
      } else {
        screen.put(left, top, "━━ {frame + 1}".pad_end(5) + "━━", ink(137))
      }

      draw_miniature(edit screen, left, top + 1, hive, frame)
    }
  }
}

// Half blocks fit two rows of cells in each row of the screen.
fn draw_miniature(edit screen: Frame, left: Int, top: Int, hive: Hive, frame: Size) {
  for row in 0..comb.rows by 2 {
    for column in 0..comb.columns {
      upper = Spot { frame, row, column }.place()
      style = Style {
        color: :numbered(color_at(hive, upper)),
        background: :numbered(color_at(hive, upper + comb.columns)),
      }

      screen.put(left + column, top + row / 2, "▀", style)
    }
  }

  places = List.filled_by(comb.frame_size, at => Place(frame * comb.frame_size + at))
  width = places.count(place => hive.nest.is_warm(place)).ceil_div(comb.rows)
  screen.put(left + (comb.columns - width) / 2, top + comb.rows / 2, "~".repeat(width), ink(167))
}

// This takes nine rows and 31 columns.
pub fn draw_close_up(edit screen: Frame, top: Int, hive: Hive, cursor: Spot) {
  screen.put(1, top, "Frame {cursor.frame + 1}", heading)
  cells = hive.comb.frame(cursor.frame)
  brood = cells.count(cell => cell.is_alive())
  screen.append("  {brood} brood, {cells.count(cell => cell is :honey)} honey", muted)

  for at, cell in cells {
    place = cursor.frame * comb.frame_size + at
    spot = Spot.of(place)
    draw_cell(
      edit screen,
      left_edge(spot),
      top + 1 + spot.row,
      cell.kind(),
      hive.nest.is_warm(place),
    )
  }

  brackets = Style { ..ink(51), bold: true }
  screen.put(left_edge(cursor) - 1, top + 1 + cursor.row, "[", brackets)
  screen.put(left_edge(cursor) + 3, top + 1 + cursor.row, "]", brackets)
}

pub fn draw_cell(edit screen: Frame, left: Int, row: Int, kind: Kind, is_warm: Bool) {
  mark = look(kind, is_warm).0
  screen.put(
    left,
    row,
    if kind is :bare { " {mark} " } else { "({mark})" },
    cell_style(kind, is_warm),
  )
}

fn left_edge(spot: Spot) -> Int { 1 + 4 * spot.column + 2 * (spot.row % 2) }

const legend: List<(Kind, Bool, Text)> = [
  (:egg, true, "egg"),
  (:larva, true, "larva"),
  (:capped, true, "capped"),
  (:pollen, true, "pollen"),
  (:nectar, true, "nectar"),
  (:honey, true, "honey"),
  (:syrup, true, "syrup"),
  (:empty, true, "warm"),
  (:empty, false, "cool"),
  (:bare, false, "bare"),
  (:queen_cell, true, "queen"),
]

pub fn draw_legend(edit screen: Frame, row: Int) {
  screen.put(0, row, " ", plain)
  for (kind, is_warm, name) in legend {
    mark = look(kind, is_warm).0
    screen.append(mark, cell_style(kind, is_warm))

    // There's only room for a space after the marks that would read as part of their names.
    screen.append(if mark[0].is_letter() { " {name} " } else { "{name} " }, muted)
  }
}

pub fn describe(hive: Hive, place: Place) -> Text {
  cell = hive.comb.cells[place]
  match cell {
    :bare => "Bare foundation. Young workers will build on it while nectar comes in."
    :empty if hive.nest.is_warm(place) => "A warm, empty cell. The queen can lay here."
    :empty => "An empty cell that's too cool for an egg, but will do for stores."
    :brood(_) if hive.is_dead() => "Dead brood. No workers were left to keep it warm."
    :brood(age) => {
      name = match cell.kind() {
        :egg => "An egg"
        :larva => "A hungry larva"
        else => "Capped brood"
      }

      due = (brood_days - age).with_noun("day", "days")
      "{name}, due to emerge as a worker in {due}."
    }
    :queen_cell if hive.days_until_queen > 0 => "A queen cell. The colony needs it for a new queen."
    :queen_cell if hive.can_delay_swarm() =>
      "A queen cell, for the queen's heir. Cut them all out with x to delay a swarm."
    :queen_cell => "A queen cell, for the queen's heir. You can cut it out with x."
    :pollen => "Pollen, which nurses feed to the larvae."
    :nectar(_) => "Nectar. The bees can eat it now, and it ripens into honey in a few days."
    :honey => "Ripe honey: their food for the winter, or your harvest."
    :syrup => "Sugar syrup. It feeds the bees and takes up a cell, but never becomes honey."
  }
}
