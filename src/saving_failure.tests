// Writes that fail.
import file_details
import server/scenarios { set_disk_fault, wait }
import ./machine {
  from_outside, has_complained, launch, launch_from, names_in, on_machine, press, press_and_wait,
  quit, sample_save, save_path, saved_bytes,
}
import ./sitting { after_keys }

with scenarios

test "after a failed write, the last good save stays, and the next change or quitting tries again" {
  on_machine(() => {
    game = launch()
    _ = press_and_wait(game, "dw")
    good = saved_bytes()
    set_disk_fault(each(scenarios.DiskFault.full, :error))
    expect press_and_wait(game, "w").contains("Not saving") and saved_bytes() == good

    set_disk_fault(:ok)
    keys = each("", "w", "u")
    expect press_and_wait(game, keys).contains("Not saving") == keys.is_empty()
    quit(game)
    expect game.stderr() == "" and press(launch(), "") == after_keys(1, "dww" + keys).words()
  })
}

test "if the disk is still full at the end, one line says so, and the status is as usual" {
  on_machine(() => {
    quit(launch(), "dw")
    game = launch()
    set_disk_fault(:full)
    (key, status) = each(("q", 0), ("\x03", 130))
    game.type_text("w{key}")
    expect game.wait_for_exit(5s) == status and has_complained(game, "full")
    expect press(launch(), "") == after_keys(1, "dw").words()
  })
}

test "a save that's read-only isn't replaced" {
  on_machine(() => {
    game = launch_from("da")
    from_outside(() => file_details.chmod(save_path, 0o444))
    quit(game, "d")
    expect has_complained(game, "denied") and saved_bytes() == after_keys(1, "da").save()
  })
}

test "whatever fails, the save is never spoiled, and a quiet exit has kept everything" {
  on_machine(() => {
    quit(launch(), "d")
    game = simulate(() => {
      started = launch()
      _ = press_and_wait(started, "w")
      started.type_text("wq")
      _ = started.wait_for_exit(1m)
      started
    })

    shown = press_and_wait(launch(), "")
    expect ["d", "dw", "dww"].any(keys => shown == after_keys(1, keys).words())
    if game.exit_code() == 0 and game.stderr() == "" {
      expect shown == after_keys(1, "dww").words()
    }
  })
}

test "whatever made a write fail, the game doesn't then take its own save for another's" {
  on_machine(() => {
    saved_keys = each("da", "")
    game = launch_from(saved_keys)
    simulate(except: [:crash, :power_loss], () => { _ = press_and_wait(game, "d") })
    wait(1m)
    expect press_and_wait(game, "w") == after_keys(1, "{saved_keys}dw").words()
    quit(game)
    expect game.stderr() == "" and saved_bytes() == after_keys(1, "{saved_keys}dw").save()
  })
}

test "a draft that was left behind is ignored, and is gone after the next write" {
  on_machine(() => {
    scenarios.write_file(save_path, sample_save())
    scenarios.write_file("/state/kaleidoscope/.save.draft", "junk")
    game = launch()
    expect press_and_wait(game, "") == after_keys(2, "a").words()
    quit(game, "u")
    expect game.stderr() == "" and names_in("/state/kaleidoscope") == ["save"]
    expect press(launch(), "") == after_keys(2, "").words()
  })
}
