// Helpers for the tests of saving, which run the real main again and again, on a simulated machine
// that keeps its disk.
import codec
import io
import extra/tui { Frame, Pane }
import server/scenarios { HostProcess, main_host, read_file_bytes, start_command, wait }
import ./main
import ./save_format
import ./sitting { after_keys, words_of }

pub const save_path = "/state/kaleidoscope/save"

// The keys that escape chamber 1 in par.
pub const escape = "dwwwwwaaaasssssss"

// The save that `dwrdna` leaves. Players have saves like it, so these bytes must always load.
pub fn sample_save() -> List<u8> {
  digits =
    "8397170aa43bb60260640164c14bddc00655c14bddc06348c070efc14bddc006550261c14bddc03afe89eaeecb"
  codec.from_hex(digits) else panic("that isn't hexadecimal")
}

// Each variable is written as NAME=value.
pub fn on_machine_with(variables: [Text], body: fn()) {
  scenarios.run(main.main, autostart: false, settings: variables, body)
}

pub fn on_machine(body: fn()) { on_machine_with(["XDG_STATE_HOME=/state"], body) }

pub fn launch(arguments: Str = "") -> HostProcess {
  game = start_command(arguments, has_terminal: true)
  wait(10ms)
  game
}

// Launches a game from the save that these keys leave, or from no save if there are no keys, and
// gives it time to finish with the disk.
pub fn launch_from(keys: Str) -> HostProcess {
  if not keys.is_empty() { scenarios.write_file(save_path, after_keys(1, keys).save()) }
  game = launch()
  wait(1s)
  game
}

pub fn frame_of(game: HostProcess, size: (Int, Int) = (80, 24)) -> Frame {
  var pane = Pane.new(size.0, size.1, 0)
  _ = pane.push(game.terminal_output().bytes)
  pane.frame(0)
}

// Types the keys, and returns the words on the screen a moment later.
pub fn press(game: HostProcess, keys: Str) -> Text {
  game.type_text(keys)
  wait(10ms)
  words_of(frame_of(game))
}

// Types the keys, and returns the words on the screen once there's been time to save.
pub fn press_and_wait(game: HostProcess, keys: Str, size: (Int, Int) = (80, 24)) -> Text {
  game.type_text(keys)
  wait(1s)
  words_of(frame_of(game, size))
}

pub fn quit(game: HostProcess, keys: Str = "") {
  game.type_text("{keys}q")
  expect game.wait_for_exit(5s) == 0
}

// The ways of ending a game that let it save.
pub table Ending  | status: Int {
  q               | 0
  ctrl_c          | 130
  sigterm         | 143
  closed_terminal | 129
}

pub fn end(game: HostProcess, ending: Ending, time_limit: Duration = 5s) {
  match ending {
    :q => game.type_text("q")
    :ctrl_c => game.type_text("\x03")
    :sigterm => game.signal(:term)
    :closed_terminal => game.signal(:hup)
  }

  expect game.wait_for_exit(time_limit) == ending.status
}

// Whether standard error has just one line, which gives this reason for not saving.
pub fn has_complained(game: HostProcess, reason: Str) -> Bool {
  game.stderr().lines() is [line] and line.contains("wasn't saved") and line.contains(reason)
}

pub fn saved_bytes() -> List<u8> { read_file_bytes(save_path) else panic("there's no save") }

pub fn steps_saved() -> Int {
  if read_file_bytes(save_path) is none { return 0 }
  (save_format.decode(saved_bytes()) else panic("the save is damaged")).play.now.steps
}

// Works on the machine's files, as another program would.
pub fn from_outside<R>(work: fn() -> R fails io.Error) -> R {
  main_host().run_function(() => work() catch e { panic("{e}") })
}

pub fn names_in(folder: Path) -> List<Text> { from_outside(() => io.list_names(folder)) }

pub fn remove_folder() { from_outside(() => io.remove_tree("/state")) }
