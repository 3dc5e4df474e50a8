// Types into the built program, PROGRAM, on a terminal of its own, and checks what it draws.
import exec
import io
import net
import settings
import system
import tasks
import extra/tui

// `screen` is a terminal emulator.
type Game { child: exec.Child, terminal: net.ConnId, screen: tui.Pane }

fn Game.start() -> Game {
  program = settings.program("PROGRAM") else panic("PROGRAM isn't set")
  state = system.any_setting("{io.real_path(".")}/state")  // not the real save
  options = exec.Start {
    input: :terminal,
    output: :terminal,
    rows: 24,
    columns: 80,
    settings: [exec.EnvVar { name: "XDG_STATE_HOME", value: state }],
    input_permit: exec.any_input(),
  }

  :started(child) = exec.start(program, options) else panic("it didn't start")
  terminal = Exec.stream(child, :input) else panic("it has no terminal")
  Game { child, terminal, screen: tui.Pane.new(80, 24, 0) }
}

// Types the keys, and plays the program's output on the screen until that shows `text`.
fn Game.press(edit self, keys: Str, text: Str) {
  @terminal.add(keys.bytes)
  while not @screen.frame(0).text().contains(text) {
    output = tasks.limit_waits(10s, () => @terminal.next()) catch _ { none }
    _ = @screen.push(output else panic("it didn't show {text}, but {@screen.frame(0).text()}"))
  }
}

fn Game.quit(self) {
  @terminal.add("q".bytes)

  // Read to the end, since it can't end while the terminal's buffer is full.
  while tasks.limit_waits(10s, () => @terminal.next()) is not none {}
  if not exec.wait_for_end(@child) is :exited(0) { panic("it didn't end cleanly") }
}

fn play_and_quit() {
  var game = Game.start()
  game.press("", "1. First Light")
  game.press("dwwwwwaaaasssssss", "Out, without")
  game.press("\r\x1b[D", "1 (par 20)")
  game.quit()
}

fn play_until_killed() {
  var game = Game.start()
  game.press("", "1 (par 20)")
  game.press("prdwww", "4 (par 17)")
  _ = tasks.sleep(3s)
  _ = exec.stop(game.child, :kill, 10s)
}

fn play_until_the_terminal_closes() {
  var game = Game.start()
  game.press("", "4 (par 17)")
  game.press("w", "5 (par 17)")
  _ = game.terminal.into_owner()  // Dropping its owner closes it.
  if not exec.wait_for_end(game.child) is :killed(1) { panic("it didn't end by SIGHUP") }
}

// Chamber 7 has the most mirrors, so its steps are the slowest to replay.
fn play_a_long_try() {
  var game = Game.start()
  game.press("", "5 (par 17)")
  game.press("nnnnnn", "7. Rose Window")
  for hundreds in 1..=100 { game.press("ws".repeat(50), "{hundreds}00 (par") }
  game.quit()

  began = Clock.monotonic()
  var next = Game.start()
  next.press("", "10000 (par")
  if Clock.monotonic() - began > 1s { panic("it took over a second to start") }
  next.press("u", "9999 (par")
  next.quit()
}

fn play_on_from_the_solution() {
  var game = Game.start()
  game.press("", "9999 (par")
  game.press("v", "play on from here")
  game.press("\r", "move and push")
  game.quit()

  var next = Game.start()
  next.press("", "(par 27)")
  if next.screen.frame(0).text().contains("9999 (par") { panic("it didn't play on") }

  // This goes back past all that the solution can have taken, and into the long try.
  next.press("u".repeat(28), "Steps   99")
  next.quit()
}

// Each of these goes on from the save that the one before it left.
fn main() {
  play_and_quit()
  play_until_killed()
  play_until_the_terminal_closes()
  play_a_long_try()
  play_on_from_the_solution()
}
