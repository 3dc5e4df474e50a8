// Saves that are found to be damaged at the start.
import server/scenarios { HostProcess, main_host, read_file, read_file_bytes, set_disk_fault, wait }
import ./machine { escape, has_complained, launch, on_machine, press, quit, save_path, saved_bytes }
import ./sitting { after_keys }

with scenarios

fn expect_fresh_start_after_damage(game: HostProcess) {
  words = press(game, "")
  expect words.contains("0 (par 17)") and words.contains("save was damaged")
  expect not words.contains("Not saving")
}

test "each damaged save is kept, byte for byte, and the game starts afresh" {
  on_machine(() => {
    quit(launch(), "dwww")
    cut = saved_bytes()[..saved_bytes().size / 2]
    scenarios.write_file(save_path, cut)
    second = launch()
    expect_fresh_start_after_damage(second)
    expect press(second, "d") == after_keys(1, "d").words()
    quit(second)

    var changed = saved_bytes()
    changed[changed.size / 2] ^= 1
    scenarios.write_file(save_path, changed)
    third = launch()
    expect_fresh_start_after_damage(third)
    quit(third, "dw")

    expect press(launch(), "") == after_keys(1, "dw").words()
    expect read_file_bytes("/state/kaleidoscope/damaged-1") == cut
    expect read_file_bytes("/state/kaleidoscope/damaged-2") == changed
  })
}

test "whatever the save holds, the game starts" (contents: List<u8>) {
  on_machine(() => {
    scenarios.write_file(save_path, contents)
    expect_fresh_start_after_damage(launch())
  })
}

test "with no terminal, a damaged save waits for a run that can tell of it" {
  on_machine(() => {
    scenarios.write_file(save_path, "junk")
    expect scenarios.run_command("").exit_code == 1
    expect_fresh_start_after_damage(launch())
  })
}

test "a damaged save that can't be moved isn't written over" {
  on_machine(() => {
    scenarios.write_file(save_path, "junk")
    main_host().edit_disk(disk => { disk.denied = ["/state/kaleidoscope/damaged-1"] })
    game = launch()
    expect press(game, "").contains("save was damaged") and press(game, "").contains("Not saving")
    quit(game, "dw")
    expect has_complained(game, "can't be moved") and read_file(save_path) == "junk"
  })
}

test "whatever fails, a damaged save isn't lost" {
  on_machine(() => {
    scenarios.write_file(save_path, "junk")
    simulate(() => {
      game = launch()
      game.type_text("dq")
      _ = game.wait_for_exit(1m)
    })

    quit(launch(), "d")
    expect read_file("/state/kaleidoscope/damaged-1") == "junk"
  })
}

test "a copy that arrives while a damaged save is being moved isn't moved in its place" {
  on_machine(() => {
    scenarios.write_file(save_path, "junk")
    set_disk_fault(:slow(1s))
    game = launch()
    wait(250ms + 500ms * each(0..10))
    scenarios.write_file(save_path, after_keys(1, escape).save())
    wait(10s)
    quit(game, "d")
    expect read_file_bytes(save_path) == after_keys(1, escape).save()
  })
}
