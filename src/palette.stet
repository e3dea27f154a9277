// The screen's size and colors. The game paints its own background, so that the cells look the
// same on light and dark terminals.
import extra/tui { Color, Frame, Style }

pub const screen_columns = 80
pub const screen_rows = 24

pub const backdrop = Color.numbered(233)

pub fn ink(color: u8) -> Style { Style { color: :numbered(color), background: backdrop } }

// Dark text on this color.
pub fn patch(color: u8) -> Style { Style { color: :numbered(16), background: :numbered(color) } }

pub const plain = ink(252)
pub const muted = ink(245)
pub const heading = Style { ..ink(221), bold: true }
pub const worry = Style { ..ink(203), bold: true }

pub fn blank_screen() -> Frame {
  var screen = Frame.new((screen_columns, screen_rows))
  for row in 0..screen_rows { screen.put(0, row, " ".repeat(screen_columns), plain) }
  screen
}

const bar_tops: [Str; 8] = ["▁", "▂", "▃", "▄", "▅", "▆", "▇", "█"]

// Draws a bar that stands on the row `bottom`. Its height is in eighths of a row.
pub fn draw_bar(edit screen: Frame, column: Int, bottom: Int, eighths: Size, style: Style) {
  for row in 0..eighths.ceil_div(8) {
    screen.put(column, bottom - row, bar_tops[min(eighths - 8 * row, 8) - 1], style)
  }
}

pub fn put_lines(edit screen: Frame, left: Int, top: Int, text: Str, style: Style) {
  for row, line in text.lines() { screen.put(left, top + row, line, style) }
}
