// When progress is loaded and saved, and what happens if it can't be.
import tasks
import extra/term_ui as ui
import ./app { App, Progress }
import ./outbox { Outbox }
import ./save_folder { AnotherGame, SaveFolder }

// A key that's held down causes a few writes a second, well within the two seconds that may be
// lost.
const pause_between_writes = 200ms

// How long Ctrl-Z waits for the disk. That's ample for the pause and a write, and a disk that's
// stuck can't keep the player from their shell.
const time_to_catch_up = 2s

// How old a change may be, and not yet on the disk, before the player is warned.
const longest_delay = 2s

// How long a signal such as SIGTERM waits for the disk.
pub const wait_after_signal = 5s

pub type Storage = unwanted | unusable(reason: Text) | held(SaveFolder)

// This fails only if another game is open. After any other trouble, the player can still play.
pub fn Storage.open() -> Storage fails AnotherGame {
  :held(SaveFolder.acquire(save_folder.location())) catch e {
    if e is AnotherGame(other) { fail other }
    :unusable("{e}")
  }
}

// A save that can't be loaded is moved out of the way, or else this gives up the folder, so that
// nothing can be written over it.
pub fn Storage.load(edit self) -> App {
  :held(folder) = edit self else return App.new(1)
  loaded = folder.load() catch e {
    self = :unusable("{e}")
    return App.new(1)
  }

  if loaded is some(state) { return state }
  folder.move_damaged_save() catch e { self = :unusable("the damaged save can't be moved: {e}") }
  App.after_damage()
}

fn write_latest(edit folder: SaveFolder) {
  folder.save(Outbox.begin_write()) catch e { return Outbox.end_write("{e}") }
  Outbox.end_write(none)
}

// Writes each change until it's canceled. It runs beside the view, so keys never wait for the disk.
pub fn Storage.write_changes(edit self) {
  :held(folder) = edit self else {
    _ = tasks.sleep(forever)
    return
  }

  while outbox.work_changed.wait_until(forever, () => Outbox.is_due()) {
    write_latest(edit folder)
    if tasks.sleep(pause_between_writes) is not :woke { return }
  }
}

// Nothing is written while the game is suspended, so Ctrl-Z first waits for `write_changes` to deal
// with all that's been offered.
fn catch_up_before_suspending() {
  ui.intercept_keys(event => {
    if event is :key(:char('z'), :ctrl) {
      _ = outbox.work_changed.wait_until(time_to_catch_up, () => Outbox.busy_since() is none)
    }

    false
  })
}

// How long until the oldest change that isn't on the disk is overdue, if there's such a change.
fn time_until_overdue(now: MonotonicTime) -> Duration? {
  longest_delay - (now - try Outbox.busy_since())
}

fn is_keeping_up(now: MonotonicTime) -> Bool {
  Outbox.last_failure() is none and not (time_until_overdue(now) is some(left) and left <= 0s)
}

// Runs one pass of the view, in a game that holds its folder, and offers what it changed for
// writing. The view is told whether saving is keeping up.
pub fn around_view(edit state: App, show: fn(edit App, Bool)) {
  catch_up_before_suspending()
  now = Clock.monotonic()
  show(edit state, is_keeping_up(now))
  Outbox.offer(state.progress(), now)

  // The timer only has the view drawn again, so that the warning needs no key.
  if time_until_overdue(now) is some(left) and left > 0s { _ = ui.after("overdue", left) }
}

// Waits for the disk as long as it takes, unless a signal is stopping the program.
fn before_exit<R, E>(work: fn() -> R fails E) -> R fails E {
  if not tasks.is_canceled() { return as_cleanup(work) }
  tasks.uncanceled(forever, () => tasks.limit_waits(wait_after_signal, work))
}

fn write_if_needed(edit folder: SaveFolder) {
  if Outbox.is_due() or Outbox.last_failure() is not none { return write_latest(edit folder) }

  // Everything was written, but the save may have been removed or replaced since.
  finding = folder.reacquire_and_verify()
  if finding is :no_save and folder.has_had_save() { write_latest(edit folder) }
}

// At quitting, writes what's unsaved or has been removed. Returns the reason if the save that's
// left isn't this progress.
pub fn Storage.finish(edit self, progress: Progress) -> Text? {
  match edit self {
    :unwanted => none
    :unusable(reason) => reason
    :held(folder) => {
      Outbox.offer(progress, Clock.monotonic())
      before_exit(() => write_if_needed(edit folder)) catch e { return "{e}" }
      Outbox.last_failure()
    }
  }
}
