// A save or a folder that something else removes or replaces during a game.
import io
import server/scenarios { read_file, read_file_bytes, set_disk_fault, wait }
import ./machine {
  Ending, end, escape, from_outside, has_complained, launch, launch_from, names_in, on_machine,
  press, press_and_wait, quit, remove_folder, save_path, saved_bytes,
}
import ./sitting { after_keys }

with scenarios

fn move_into_place(contents: [u8]) {
  scenarios.write_file("/state/backup", contents)
  from_outside(() => io.rename("/state/backup", save_path))
}

test "a folder that's removed during the game is made again, and held" {
  on_machine(() => {
    game = launch()
    _ = press(game, "d")
    remove_folder()
    _ = press_and_wait(game, "w")
    expect scenarios.run_command("", has_terminal: true).exit_code == 1
    quit(game)
    expect game.stderr() == "" and press(launch(), "") == after_keys(1, "dw").words()
  })
}

test "each way of ending brings back a save or a folder that was removed" {
  on_machine(() => {
    game = launch()
    _ = press_and_wait(game, escape)
    if each(true, false) { scenarios.remove_file(save_path) } else { remove_folder() }
    end(game, each(Ending.all))
    expect game.stderr() == "" and press(launch(), "") == after_keys(1, escape).words()
  })
}

test "a save that's copied or moved in during a game is left alone, with a warning" {
  backup = each(after_keys(1, escape).save(), copy "hello".bytes)
  on_machine(() => {
    game = launch()
    expect press_and_wait(game, "") == after_keys(1, "").words()
    if each(true, false) {
      scenarios.write_file(save_path, backup)
    } else {
      move_into_place(backup)
    }

    words = press_and_wait(game, "w")
    expect words.contains("1 (par") and words.contains("Not saving")
    quit(game)
    expect has_complained(game, "another save") and saved_bytes() == backup
    if backup != "hello".bytes { expect press(launch(), "") == after_keys(1, escape).words() }
  })
}

test "once another save has been removed, the next change is saved" {
  on_machine(() => {
    game = launch()
    _ = press_and_wait(game, "d")
    scenarios.write_file(save_path, after_keys(1, escape).save())
    words = press_and_wait(game, "w")
    expect words.contains("2 (par") and words.contains("Not saving")

    scenarios.remove_file(save_path)
    expect press_and_wait(game, "w") == after_keys(1, "dww").words()
    quit(game)
    expect game.stderr() == "" and press(launch(), "") == after_keys(1, "dww").words()
  })
}

test "quitting tells of another save, but a copy of the one that was loaded is no other" {
  on_machine(() => {
    first = launch()
    _ = press_and_wait(first, each("dw", ""))
    scenarios.write_file(save_path, after_keys(1, escape).save())
    quit(first)
    expect has_complained(first, "another save")

    second = launch()
    expect press(second, "") == after_keys(1, escape).words()
    scenarios.write_file(save_path, after_keys(1, escape).save())
    expect press_and_wait(second, "u") == after_keys(1, escape + "u").words()
    quit(second)
    expect second.stderr() == "" and press(launch(), "") == after_keys(1, escape + "u").words()
  })
}

test "a copy that arrives while the game waits for the disk is left alone" {
  on_machine(() => {
    game = launch_from(each("da", ""))
    set_disk_fault(:slow(1s))
    _ = press(game, "d")
    wait(250ms + 500ms * each(0..6))
    scenarios.write_file(save_path, "hello")
    wait(each(0s, 5s))
    quit(game)
    expect has_complained(game, "another save") and read_file(save_path) == "hello"
    expect names_in("/state/kaleidoscope") == ["save"]
  })
}

test "a folder that's renamed during the game keeps its save, and a new one takes its place" {
  on_machine(() => {
    game = launch()
    _ = press_and_wait(game, "dw")
    from_outside(() => io.rename("/state/kaleidoscope", "/state/moved"))
    expect press_and_wait(game, "w") == after_keys(1, "dww").words()
    quit(game)
    expect press(launch(), "") == after_keys(1, "dww").words()
    expect read_file_bytes("/state/moved/save") == after_keys(1, "dw").save()
  })
}

test "a game doesn't hold a new folder that has another save in it" {
  on_machine(() => {
    first = launch_from("da")
    remove_folder()
    scenarios.write_file(save_path, after_keys(1, escape).save())
    expect press_and_wait(first, "d").contains("Not saving")
    expect press(launch(), "") == after_keys(1, escape).words()
  })
}
