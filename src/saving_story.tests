// Draws a story of steps, failed writes, copies and removals, and checks the game against a model
// of which saves are its own.
import io
import server/scenarios { HostProcess, read_file_bytes, set_disk_fault }
import ./machine {
  Ending, end, from_outside, has_complained, launch, launch_from, on_machine, press_and_wait, quit,
  remove_folder, save_path, saved_bytes,
}
import ./sitting { after_keys }

with scenarios

// With `error_after(1)`, a write fails once its file has become the save.
table Trouble | fault: scenarios.DiskFault {
  full        | :full
  first_sync  | :error
  second_sync | :error_after(1)
}

type Deed =
  | play(Trouble?)
  | copy_in(List<u8>)
  | restore(u8)  // one of the saves that this game has loaded or written, perhaps its last
  | remove_save
  | remove_folder

type Deeds = List<Deed> where it.size <= 8

// A game, the keys that lead to its try, and each save that it has loaded or written.
type Story { game: HostProcess, keys: Text, own_saves: List<List<u8>> }

fn Story.begin(has_save: Bool) -> Story {
  keys = if has_save { "da" } else { "" }
  own_saves: List<List<u8>> = if has_save { [after_keys(1, keys).save()] } else { [] }
  Story { game: launch_from(keys), keys, own_saves }
}

fn Story.other_save(self) -> List<u8>? {
  found = try read_file_bytes(save_path)
  if @own_saves.last() == found { none } else { found }
}

fn Story.play(edit self, trouble: Trouble?) {
  other = @other_save()
  if trouble is some(kind) { set_disk_fault(kind.fault, optional: true) }
  key = if @keys.ends_with("d") { "a" } else { "d" }
  @keys.add(key)
  has_warning = press_and_wait(@game, key).contains("Not saving")
  set_disk_fault(:ok)

  expect has_warning == (other is not none or trouble is not none)
  if other is not none {
    expect read_file_bytes(save_path) == other
  } else if read_file_bytes(save_path) == after_keys(1, @keys).save() {
    @own_saves.push(saved_bytes())
  } else {
    expect has_warning
  }
}

// This makes the folder if it's missing. The game can't sync the names above its own folder, so
// whoever makes that folder has to.
fn copy_in(contents: [u8]) {
  scenarios.write_file(save_path, contents)
  from_outside(() => io.sync_parent("/state"))
}

fn Story.act(edit self, deed: Deed) {
  match deed {
    :play(trouble) => @play(trouble)
    :copy_in(contents) => copy_in(contents)
    :restore(choice) => if not @own_saves.is_empty() {
      copy_in(@own_saves[choice % @own_saves.size])
    }
    :remove_save => scenarios.remove_file(save_path)
    :remove_folder => remove_folder()
  }
}

test "whatever is done to the save, an ending keeps everything, or spares and tells of another" (
  has_save: Bool,
  deeds: Deeds,
  ending: Ending,
) {
  on_machine(() => {
    var story = Story.begin(has_save)
    for deed in deeds { story.act(deed) }

    other = story.other_save()
    end(story.game, ending)
    if other is none {
      scenarios.power_loss()
      expect story.game.stderr() == ""
        and press_and_wait(launch(), "") == after_keys(1, story.keys).words()
    } else {
      expect has_complained(story.game, "another save") and read_file_bytes(save_path) == other
    }
  })
}

test "a folder that the game failed to make again is durable once it has been saved in" {
  on_machine(() => {
    var story = Story.begin(true)
    story.act(:remove_folder)
    story.act(:play(:first_sync))
    if each(true, false) { story.act(:restore(0)) }
    quit(story.game)
    scenarios.power_loss()
    expect saved_bytes() == after_keys(1, story.keys).save()
  })
}
