// What comes back at the next start.
import io
import extra/term_ui as ui
import server/scenarios { HostProcess, read_file, read_file_bytes, set_disk_fault, wait }
import ./machine {
  Ending, end, escape, frame_of, from_outside, has_complained, launch, launch_from, names_in,
  on_machine, press, press_and_wait, quit, remove_folder, save_path, saved_bytes,
}
import ./save_format
import ./sitting { after_keys, solution_keys }

with scenarios

test "each try comes back with its history, and a number only chooses the open chamber" {
  on_machine(() => {
    quit(launch(), "dwwwnas")

    second = launch()
    expect press(second, "") == after_keys(2, "as").words()
      and press(second, "").contains("2 (par 20)")
    expect press(second, "p") == after_keys(1, "dwww").words()
      and press(second, "").contains("░▗▖░")
    expect press(second, "u") == after_keys(1, "dww").words()
    quit(second)

    third = launch("2")
    expect press(third, "") == after_keys(2, "as").words()
    expect press(third, "uuu") == after_keys(2, "").words()
    expect press(third, "p") == after_keys(1, "dww").words()
    quit(third)
    expect third.stderr() == ""
  })
}

test "a try that was played on from the solution is saved like any other" {
  own_keys = each("", "ww")
  on_machine(() => {
    first = launch()
    first.type_text("{own_keys}v")
    wait(1350ms)
    expect press(first, "").contains("4 (par 17)")
    quit(first, "\rn")

    second = launch()
    expect press(second, "") == after_keys(2, "").words()
    expect press(second, "p") == after_keys(1, "dwww").words()
      and press(second, "").contains("░▗▖░")
    expect press(second, "u") == after_keys(1, "dww").words()
    expect press(second, "uuuu") == after_keys(1, own_keys).words()
  })
}

test "Ctrl-C keeps the mirrors and a restart, but no refusal or peek" {
  on_machine(() => {
    first = launch("9")
    expect press(first, "dww").contains("walk into a wall")
    first.type_text(" \x03")
    expect first.wait_for_exit(5s) == 130

    second = launch()
    expect press(second, "") == after_keys(9, "dw").words() and press(second, "").contains("| [\\]")
    expect ui.highlighted_text(frame_of(second)).is_blank()
    quit(second, "r")

    third = launch()
    expect press(third, "") == after_keys(9, "").words() and press(third, "").contains("[|] \\")
    expect press(third, "u") == after_keys(9, "dw").words()
  })
}

test "SIGTERM keeps the best mark, and a solution that was watched earns none" {
  on_machine(() => {
    long_way = "dadwwwwwaaaasssssss"
    quit(launch(), long_way)

    second = launch()
    expect press(second, "").contains("19 (par 17)") and press(second, "").contains("Out! Enter")
    page = press(second, "m")
    expect page.contains(">1 ◆ First Light 19/17") and page.count("·") == 13
    expect press(second, "r") == after_keys(1, long_way).words()
    _ = press(second, "rdwwwwwaaaasssssssr{long_way}nv")
    wait(10s)
    expect press(second, "").contains("20 (par 20)")
    second.signal(:term)
    expect second.wait_for_exit(5s) == 143

    third = launch()
    expect press(third, "").contains("0 (par 20)")
    marks = press(third, "m")
    expect marks.contains("1 ★ First Light 17/17") and marks.contains(">2 · Narrow Ways -/20")
  })
}

test "escapes from every run count toward the ending, which isn't open at the next start" {
  on_machine(() => {
    for number in reverse 2..=14 { quit(launch("{number}"), solution_keys(number)) }

    last = launch("1")
    ending = press(last, solution_keys(1))
    expect ending.contains("Daylight!") and ending.contains("best/par") and ending.count("★") == 14
    expect press(last, "q").contains("17 (par 17)")
    quit(last)

    again = launch()
    for keys in ["", "uuss"] { expect press(again, keys).contains("17 (par 17)") }
    expect press(again, "m") == ending
    again.resize(54, 13)
    small = press_and_wait(again, "", (54, 13))
    expect small.contains("the only one of you.") and small.count("★") == 14
  })
}

test "a kill or a power cut keeps all but the last two seconds, and a hangup keeps all" {
  on_machine(() => {
    first = launch()
    first.type_text("dwww")
    wait(2s)
    if each(true, false) { first.signal(:kill) } else { scenarios.power_loss() }

    second = launch()
    expect press(second, "") == after_keys(1, "dwww").words()
    _ = press(second, "w")
    expect press(second, "w").contains("6 (par")
    if each(true, false) { second.signal(:hup) } else { second.close_input() }
    expect press(launch(), "") == after_keys(1, "dwwwww").words()
  })
}

test "keys that never pause don't put a write off" {
  on_machine(() => {
    game = launch()
    for _ in 0..150 { _ = press(game, "da") }
    for _ in 0..20 {
      _ = press(game, "da")
      wait(90ms)
    }

    scenarios.power_loss()
    expect save_format.decode(saved_bytes()) is some(state) and state.play.now.steps >= 300
  })
}

test "a folder that's removed during the game is made again, and held" {
  on_machine(() => {
    game = launch()
    _ = press(game, "d")
    remove_folder()
    _ = press_and_wait(game, "w")
    expect scenarios.run_command("", has_terminal: true).exit_code == 1
    quit(game)
    expect game.stderr() == "" and press(launch(), "") == after_keys(1, "dw").words()
  })
}

fn move_into_place(contents: [u8]) {
  scenarios.write_file("/state/backup", contents)
  from_outside(() => io.rename("/state/backup", save_path))
}

test "a save that's copied or moved in during a game is left alone, with a warning" {
  backup = each(after_keys(1, escape).save(), copy "hello".bytes)
  on_machine(() => {
    game = launch()
    expect press_and_wait(game, "") == after_keys(1, "").words()
    if each(true, false) {
      scenarios.write_file(save_path, backup)
    } else {
      move_into_place(backup)
    }

    words = press_and_wait(game, "w")
    expect words.contains("1 (par") and words.contains("Not saving")
    quit(game)
    expect has_complained(game, "another save") and saved_bytes() == backup
    if backup != "hello".bytes { expect press(launch(), "") == after_keys(1, escape).words() }
  })
}

test "once another save has been removed, the next change is saved" {
  on_machine(() => {
    game = launch()
    _ = press_and_wait(game, "d")
    scenarios.write_file(save_path, after_keys(1, escape).save())
    words = press_and_wait(game, "w")
    expect words.contains("2 (par") and words.contains("Not saving")

    scenarios.remove_file(save_path)
    expect press_and_wait(game, "w") == after_keys(1, "dww").words()
    quit(game)
    expect game.stderr() == "" and press(launch(), "") == after_keys(1, "dww").words()
  })
}

test "quitting tells of another save, but a copy of the one that was loaded is no other" {
  on_machine(() => {
    first = launch()
    _ = press_and_wait(first, each("dw", ""))
    scenarios.write_file(save_path, after_keys(1, escape).save())
    quit(first)
    expect has_complained(first, "another save")

    second = launch()
    expect press(second, "") == after_keys(1, escape).words()
    scenarios.write_file(save_path, after_keys(1, escape).save())
    expect press_and_wait(second, "u") == after_keys(1, escape + "u").words()
    quit(second)
    expect second.stderr() == "" and press(launch(), "") == after_keys(1, escape + "u").words()
  })
}

// With `error_after(1)`, a write fails once its file has become the save.
table Trouble | fault: scenarios.DiskFault {
  full        | :full
  first_sync  | :error
  second_sync | :error_after(1)
}

type Deed =
  | play(Trouble?)
  | copy_in(List<u8>)
  | restore(u8)  // one of the saves that this game has loaded or written, perhaps its last
  | remove_save
  | remove_folder

type Deeds = List<Deed> where it.size <= 8

// A game, the keys that lead to its try, and each save that it has loaded or written.
type Story { game: HostProcess, keys: Text, own_saves: List<List<u8>> }

fn Story.begin(has_save: Bool) -> Story {
  keys = if has_save { "da" } else { "" }
  own_saves: List<List<u8>> = if has_save { [after_keys(1, keys).save()] } else { [] }
  Story { game: launch_from(keys), keys, own_saves }
}

fn Story.other_save(self) -> List<u8>? {
  found = try read_file_bytes(save_path)
  if @own_saves.last() == found { none } else { found }
}

fn Story.play(edit self, trouble: Trouble?) {
  other = @other_save()
  if trouble is some(kind) { set_disk_fault(kind.fault, optional: true) }
  key = if @keys.ends_with("d") { "a" } else { "d" }
  @keys.add(key)
  has_warning = press_and_wait(@game, key).contains("Not saving")
  set_disk_fault(:ok)

  expect has_warning == (other is not none or trouble is not none)
  if other is not none {
    expect read_file_bytes(save_path) == other
  } else if read_file_bytes(save_path) == after_keys(1, @keys).save() {
    @own_saves.push(saved_bytes())
  } else {
    expect has_warning
  }
}

// This makes the folder if it's missing. The game can't sync the names above its own folder, so
// whoever makes that folder has to.
fn copy_in(contents: [u8]) {
  scenarios.write_file(save_path, contents)
  from_outside(() => io.sync_parent("/state"))
}

fn Story.act(edit self, deed: Deed) {
  match deed {
    :play(trouble) => @play(trouble)
    :copy_in(contents) => copy_in(contents)
    :restore(choice) => if not @own_saves.is_empty() {
      copy_in(@own_saves[choice % @own_saves.size])
    }
    :remove_save => scenarios.remove_file(save_path)
    :remove_folder => remove_folder()
  }
}

test "whatever is done to the save, an ending keeps everything, or spares and tells of another" (
  has_save: Bool,
  deeds: Deeds,
  ending: Ending,
) {
  on_machine(() => {
    var story = Story.begin(has_save)
    for deed in deeds { story.act(deed) }

    other = story.other_save()
    end(story.game, ending)
    if other is none {
      scenarios.power_loss()
      expect story.game.stderr() == ""
        and press_and_wait(launch(), "") == after_keys(1, story.keys).words()
    } else {
      expect has_complained(story.game, "another save") and read_file_bytes(save_path) == other
    }
  })
}

test "a folder that the game failed to make again is durable once it has been saved in" {
  on_machine(() => {
    var story = Story.begin(true)
    story.act(:remove_folder)
    story.act(:play(:first_sync))
    if each(true, false) { story.act(:restore(0)) }
    quit(story.game)
    scenarios.power_loss()
    expect saved_bytes() == after_keys(1, story.keys).save()
  })
}

test "a copy that arrives while the game waits for the disk is left alone" {
  on_machine(() => {
    game = launch_from(each("da", ""))
    set_disk_fault(:slow(1s))
    _ = press(game, "d")
    wait(250ms + 500ms * each(0..6))
    scenarios.write_file(save_path, "hello")
    wait(each(0s, 5s))
    quit(game)
    expect has_complained(game, "another save") and read_file(save_path) == "hello"
    expect names_in("/state/kaleidoscope") == ["save"]
  })
}

test "each way of ending brings back a save or a folder that was removed" {
  on_machine(() => {
    game = launch()
    _ = press_and_wait(game, escape)
    if each(true, false) { scenarios.remove_file(save_path) } else { remove_folder() }
    end(game, each(Ending.all))
    expect game.stderr() == "" and press(launch(), "") == after_keys(1, escape).words()
  })
}
