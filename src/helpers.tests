// Ways to mistreat a colony, using only what the player can do.
import ./app { App }
import ./cell { Kind }
import ./comb { Spot }

pub fn scrape_all(edit state: App, kind: Kind) {
  while state.hive.comb.cells.find_where(cell => cell.kind() == kind) is some(place) {
    spot = Spot.of(place)
    state.act(:pick_frame(spot.frame))
    while state.cursor != spot {
      state.act(if state.cursor.row != spot.row {
        :move_down((spot.row - state.cursor.row).sign())
      } else {
        :move_across((spot.column - state.cursor.column).sign())
      })
    }

    state.act(:scrape)
  }
}
