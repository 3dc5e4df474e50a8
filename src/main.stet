// Inside the Kaleidoscope: runs the game on the terminal until the player quits.
import cli
import io
import screen_io { ScreenIo }
import system
import tasks
import terminal
import extra/term_ui as ui
import ./app { App, ChamberNumber }
import ./outbox { Outbox }
import ./save_folder { SaveFolder }
import ./saving { Storage }
import ./view

// A pushing puzzle in a mirrored world. Help a speck of dust out of a kaleidoscope.
data Options {
  chamber: ChamberNumber?,  // the chamber to open, if not the one that you left
  no_save: Bool,            // play a fresh sitting, which reads and writes nothing
}

Options is cli.Cli { chamber as "CHAMBER" }

// These claims are here so that they cover the whole program.

// Nothing is written until the save has been loaded, found to be missing or moved out of the way.
claim before SaveFolder.save(_, _) {
  SaveFolder.load returned some(_) or SaveFolder.move_damaged_save returned _
}

// A save is replaced only if it was found to be the game's own after the last wait for the disk.
claim before io.Folder.rename(_, _, _) inside SaveFolder.save {
  last SaveFolder.verify_save returned :own_save
    and io.File.sync returned _
    and after io.File.sync(_) returned _ { SaveFolder.verify_save called }
}

// Only a damaged save is moved, and it never replaces another file.
claim before SaveFolder.move_damaged_save(_) { SaveFolder.load returned none }

claim never uses files except [
  files.read,
  SaveFolder.acquire,
  SaveFolder.save,
  io.Folder.rename_new,
  io.sync_parent,
]

// How long the program has to finish after a signal such as SIGTERM. The extra second is for
// saying that the disk was too slow.
const time_to_stop = saving.wait_after_signal + 1s

fn run_view(edit app: App, has_folder: Bool) -> ui.Ending {
  palette = ScreenIo.palette()
  options = ui.Options { uses_mouse: false, uses_alt: false, redraw_on: outbox.write_ended }
  ui.run(edit app, options, (edit draft, edit provider) => with ui.View = edit provider {
    if has_folder {
      saving.around_view(
        edit draft,
        (edit state, is_saving) => view.show(edit state, is_saving, palette),
      )
    } else {
      view.show(edit draft, is_saving: false, palette: palette)
    }
  })
}

// Goes on with the saved game. Returns how it ended, and any failure that left it unsaved.
fn run_game(edit storage: Storage, chamber: ChamberNumber?) -> (ui.Ending, Text?) {
  var app = storage.load()
  with Outbox = outbox.Tray.new(app.progress()) {
    // This comes after the outbox has what was loaded, so that it counts as a change.
    if chamber is some(number) { app.change_chamber(number - app.number) }
    has_folder = storage is :held(_)
    ending = tasks.cancel_when_with(
      edit storage,
      () => run_view(edit app, has_folder),
      (edit held) => held.write_changes(),
    )
    (ending, storage.finish(app.progress()))
  }
}

// Takes over the terminal, runs the view until it ends, and then puts the terminal back. The last
// save comes before that, while a further signal or key can't cut it short.
fn run_on_screen(edit storage: Storage, chamber: ChamberNumber?) -> ui.Ending {
  var ending = ui.Ending.interrupted, failure: Text? = none
  (_, received) = terminal.full_screen(time_to_stop, screen => with ScreenIo = screen.io() {
    (ending, failure) = run_game(edit storage, chamber)
  })

  if failure is some(reason) {
    Log.line("kaleidoscope: your progress wasn't saved: {system.unquoted_line(reason)}")
  }

  // If a signal stopped the program, it exits by that signal once main has returned.
  if received is some(signal) { Signals.exit_with_signal(signal) }
  ending
}

fn main() -> u8 {
  options = cli.read<Options>("kaleidoscope") catch e { return cli.report(e) }
  var storage = Storage.unwanted
  if not options.no_save {
    storage = Storage.open() catch e {
      return io.report(1, "kaleidoscope: {e}. Close it, or play without saving by --no-save.")
    }
  }

  ending = run_on_screen(edit storage, options.chamber) catch e {
    return io.report(1, "kaleidoscope: can't use the terminal: {e}")
  }

  match ending {
    :quit => 0
    :interrupted => 130  // as a shell reports Ctrl-C
  }
}
