// The folder that holds the save. No other module touches a file.
import io
import settings
import tasks
import ./app { App, Progress }
import ./save_format

const save_name = "save"
const draft_name = ".save.draft"

// Time for a game that has just been closed to finish its last write.
const wait_for_lock = 500ms

// No other game can use the folder until this is dropped, or the program ends in any way.
pub type SaveFolder {
  path: Path,
  folder: io.Folder,
  lock: io.Lock,
  // What this game last loaded or wrote. A rename that fails may still have happened, so after one
  // this has both versions, until one of them is found.
  own_saves: List<List<u8>> = [],
}

pub data AnotherGame {}

pub AnotherGame is Shown {
  fn text(self) -> LogLine { "another game is open" }
}

data AnotherSave { name: Text }

AnotherSave is Shown {
  fn text(self) -> LogLine { "another save exists at {@name}, and was left alone" }
}

fn if_absolute(take path: Path?) -> Path? {
  if (try path).display().starts_with("/") { path } else { none }
}

// A relative path counts as unset, since it would give each working folder a save of its own.
pub fn location() -> Path {
  if_absolute(settings.path("XDG_STATE_HOME/kaleidoscope"))
    else if_absolute(settings.path("HOME/.local/state/kaleidoscope"))
    else fail settings.invalid("HOME", "it isn't set to a path that begins with /")
}

// Makes the folder if it's missing.
pub fn SaveFolder.acquire(path: Path) -> SaveFolder {
  folder = io.Folder.open_or_create(path)
  lock = folder.lock(wait_for_lock) catch io.Error { reason: :busy, .. } { fail AnotherGame {} }
  SaveFolder { path, folder, lock }
}

type Reading = missing | damaged | sound(state: App, contents: List<u8>)

fn read_save(folder: io.Folder) -> Reading {
  contents = folder.read(save_name) catch io.Error { reason: :missing, .. } { return :missing }
  state = save_format.decode(contents) else return :damaged
  :sound(state, contents)
}

// The state that was saved, a new one if nothing was, or none if the save is damaged.
pub fn SaveFolder.load(edit self) -> App? {
  // In a task of its own, a save that's too large for memory fails without ending the game.
  match tasks.isolated(() => read_save(@folder)) {
    :missing => App.new(1)
    :damaged => none
    :sound(state, contents) => {
      @own_saves = [contents]
      state
    }
  }
}

// This opens the folder afresh, since every sync through a handle fails once one has.
fn SaveFolder.sync_names(self) { io.sync_parent("{@path}/{save_name}") }

// Keeps the save under the first name that's free.
pub fn SaveFolder.move_damaged_save(self) {
  var number = 1
  while @folder.exists("damaged-{number}") { number += 1 }

  // The sync comes afterwards, since a copy could take the save's place while it waits.
  @folder.rename_new(save_name, "damaged-{number}", durable: false)
  @sync_names()
}

// Whether the folder is still where the next run will look for it.
fn SaveFolder.is_in_place(self) -> Bool {
  io.stat(@path) is some(there) and @folder.stat() is some(held) and there.is_same_file(held)
}

pub type Finding = own_save | no_save

// Reads the save, and fails if it isn't this game's. Finding one of `own_saves` settles which of
// them is on the disk, so any other is forgotten.
fn SaveFolder.verify_save(edit self) -> Finding {
  claim if succeeds and result is :own_save {
    last io.Folder.read returned found and (old @own_saves).has(found)
  }

  other = AnotherSave { name: @folder.name_of(save_name) }
  longest = @own_saves.map(own => own.size).max() else 0
  found = @folder.read(save_name, max_bytes: longest) catch e {
    if e.reason is :missing { return :no_save }
    if e.reason is :too_large { fail other }
    fail e
  }

  if not @own_saves.has(found) { fail other }
  @own_saves = [found]
  :own_save
}

// If the folder has been moved or removed, this locks the one that's now at its path, making it if
// need be. Either way, it verifies the save there.
pub fn SaveFolder.reacquire_and_verify(edit self) -> Finding {
  if @is_in_place() { return @verify_save() }

  // The new folder is held only if it passes, so that a later game can open another save there.
  var successor = SaveFolder.acquire(@path)
  successor.own_saves = @own_saves
  finding = successor.verify_save()
  self = successor
  finding
}

// Whether this game has ever loaded a save, or tried to put one in place.
pub fn SaveFolder.has_had_save(self) -> Bool { not @own_saves.is_empty() }

fn SaveFolder.write_draft(self, contents: [u8]) {
  @folder.remove(draft_name, durable: false)  // A crash may have left one.
  draft = @folder.create_new(draft_name, replacing: save_name)
  {
    draft.add(contents)
    draft.sync()
  } catch e {
    draft.close() catch _ {}  // If it were dropped, the runtime would report the failure too.
    fail e
  }

  draft.close()
}

// Nothing waits for the disk between the last look at the save and the rename.
fn SaveFolder.put_draft_in_place(edit self, take contents: List<u8>) {
  finding = @verify_save()
  @own_saves.push(contents)
  match finding {
    :own_save => @folder.rename(draft_name, save_name, durable: false)
    :no_save => @folder.rename_new(draft_name, save_name, durable: false)
  }

  @own_saves = [contents]
}

// Replaces the save in one step, so that a failure or a crash leaves the old one or the new.
pub fn SaveFolder.save(edit self, progress: Progress) {
  // Only the draft is removed, and only a rename can replace the save.
  claim before io.Folder.remove(_, removed) { removed == draft_name }
  claim never uses files except [
    files.read,
    SaveFolder.acquire,
    io.Folder.open_to_write,
    io.Folder.remove,
    io.Folder.create_new,
    io.File.add,
    io.File.sync,
    io.File.close,
    io.Folder.rename,
    io.Folder.rename_new,
    io.sync_parent,
  ]

  // A rename would replace even a save that's read-only, but opening that fails.
  if @reacquire_and_verify() is :own_save {
    _ = @folder.open_to_write(save_name, create: false, durable: false)
  }

  contents = save_format.encode(progress)
  {
    @write_draft(contents)
    @put_draft_in_place(contents)
  } catch e {
    as_cleanup(() => @folder.remove(draft_name, durable: false)) catch _ {}
    fail e
  }

  @sync_names()
}
