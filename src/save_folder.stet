// The folder that holds the save. No other module touches a file.
import io
import settings
import tasks
import ./app { App, Progress }
import ./save_format

const save_name = "save"

// Time for a game that has just been closed to finish its last write.
const wait_for_lock = 500ms

// No other game can use the folder until this is dropped, or the program ends in any way.
pub type SaveFolder { path: Path, folder: io.Folder, lock: io.Lock }

pub data AnotherGame {}

pub AnotherGame is Shown {
  fn text(self) -> LogLine { "another game is open" }
}

pub fn location() -> Path {
  settings.path("XDG_STATE_HOME/kaleidoscope")
    else settings.path("HOME/.local/state/kaleidoscope")
    else fail settings.invalid("HOME", "it isn't set")
}

// Makes the folder if it's missing.
pub fn SaveFolder.acquire(path: Path) -> SaveFolder {
  folder = io.Folder.open_or_create(path)
  lock = folder.lock(wait_for_lock) catch io.Error { reason: :busy, .. } { fail AnotherGame {} }
  SaveFolder { path, folder, lock }
}

// The sitting that was saved, a new one if nothing was, or none if the save is damaged.
pub fn SaveFolder.load(self) -> App? {
  // In a task of its own, a save that's too large for memory fails without ending the game.
  tasks.isolated(() => {
    contents = @folder.read(save_name) catch io.Error { reason: :missing, .. } { return App.new(1) }
    save_format.decode(contents)
  })
}

// Keeps the save under the first name that's free.
pub fn SaveFolder.set_aside(self) {
  var number = 1
  while @folder.exists("damaged-{number}") { number += 1 }
  @folder.rename_new(save_name, "damaged-{number}")
}

// Whether the folder is still where the next run will look for it.
fn SaveFolder.is_in_place(self) -> Bool {
  io.stat(@path) is some(there) and @folder.stat() is some(held) and there.is_same_file(held)
}

// Replaces the save in one step, so that a failure or a crash leaves the old one or the new.
pub fn SaveFolder.save(edit self, progress: Progress) {
  if not @is_in_place() {
    // A save in the folder that has taken this one's place isn't ours to write over.
    successor = SaveFolder.acquire(@path)
    if successor.folder.exists(save_name) { fail successor.folder.error(save_name, :exists) }
    self = successor
  }

  @folder.save(save_name, save_format.encode(progress))
}
