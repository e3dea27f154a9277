// Types into the built program, PROGRAM, on a terminal of its own, and checks what it draws.
// It plays a whole year with a full hive, another with daily feeding, another with a frame taken
// out and put back daily, and then a game of 31 years.
import exec
import net
import tasks
import extra/tui

// Plays the program's output on `screen`, which is a terminal emulator, until that shows `text`.
fn wait_for(terminal: net.Conn, edit screen: tui.Pane, text: Str) {
  while not screen.frame(0).text().contains(text) {
    output = tasks.limit_waits(10s, () => terminal.next()) catch _ { none }
    _ = screen.push(output else panic("it didn't show {text}, but {screen.frame(0).text()}"))
  }
}

// Starts the game, has `keys` play it, and then quits.
fn play<E>(program: exec.Command, keys: fn(net.Conn, edit tui.Pane) fails E) {
  options = exec.Start {
    input: :terminal,
    output: :terminal,
    rows: 24,
    columns: 80,
    input_permit: exec.any_input(),
  }

  :started(child) = exec.start(program, options) else panic("it didn't start")
  terminal = Exec.stream(child, :input) else panic("it has no terminal")
  var screen = tui.Pane.new(80, 24, 0)
  wait_for(terminal, edit screen, "A YEAR ON THE COMB")
  keys(terminal, edit screen)
  terminal.add("q".bytes)

  // Read to the end, since it can't end while the terminal's buffer is full.
  while tasks.limit_waits(10s, () => terminal.next()) is not none {}
  if not exec.wait_for_end(child) is :exited(0) { panic("it didn't end cleanly") }
}

fn main() {
  program = Env.get("PROGRAM") else panic("PROGRAM isn't set")
  play("{program}", (terminal, edit screen) => {
    terminal.add(" 5aaaaa++".bytes)
    wait_for(terminal, edit screen, "Frame 10")
    wait_for(terminal, edit screen, "May, year 1")
    terminal.add("n".repeat(365).bytes)
    wait_for(terminal, edit screen, "replay seed")
  })

  play("{program} --seed 1", (terminal, edit screen) => {
    terminal.add(" n5aaaaaffff".bytes)
    wait_for(terminal, edit screen, "Feeder 20")
    terminal.add("nf".repeat(364).bytes)
    wait_for(terminal, edit screen, "The colony has lived through the year.")
    wait_for(terminal, edit screen, "cells poured")
  })

  play("{program} --seed 1", (terminal, edit screen) => {
    terminal.add(" n5aaaaa5]]]]]h".bytes)
    wait_for(terminal, edit screen, "You took")
    terminal.add(("nuh".repeat(300) + "u" + "n".repeat(64)).bytes)
    wait_for(terminal, edit screen, "replay seed")
    wait_for(terminal, edit screen, "You harvested 0 cells")
  })

  // Left alone, this colony dies in its 31st year.
  play("{program} --seed 1", (terminal, edit screen) => {
    for year in 1..=31 {
      terminal.add((" " + "n".repeat(365)).bytes)
      wait_for(terminal, edit screen, if year < 31 { "31 March, year {year} " } else { "has died" })
    }

    terminal.add(" 1ahu".bytes)
    wait_for(terminal, edit screen, "You put a frame back")
    terminal.add("j".bytes)

    for year in reverse 1..=30 {
      terminal.add("\x1b[D".bytes)
      wait_for(terminal, edit screen, "31 March, year {year} ")
    }

    wait_for(terminal, edit screen, "974 new workers")
  })
}
