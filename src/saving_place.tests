// Where the save goes, and what happens if that place can't be used.
import file_details
import server/scenarios { main_host, read_file, read_file_bytes }
import ./machine {
  escape, from_outside, has_complained, launch, names_in, on_machine, on_machine_with, press,
  press_and_wait, quit, sample_save, save_path,
}
import ./sitting { after_keys }

with scenarios

// A simulated machine starts with just the folder `data` there.
fn is_working_folder_untouched() -> Bool { names_in(".") == ["data"] }

test "the folder is under HOME if XDG_STATE_HOME is unset or empty" {
  state = each("OTHER=", "XDG_STATE_HOME=")
  on_machine_with(["HOME=/me", state], () => {
    quit(launch(), "dw")
    expect read_file_bytes("/me/.local/state/kaleidoscope/save") is not none
    expect press(launch(), "") == after_keys(1, "dw").words()
  })
}

test "a relative XDG_STATE_HOME counts as unset" {
  state = each("state", "~/state", ".")
  on_machine_with(["HOME=/me", "XDG_STATE_HOME={state}"], () => {
    quit(launch(), "dwww")
    expect read_file_bytes("/me/.local/state/kaleidoscope/save") == after_keys(1, "dwww").save()
    expect press(launch(), "") == after_keys(1, "dwww").words() and is_working_folder_untouched()
  })
}

test "with a relative HOME too, nothing is saved, and the game says so" {
  on_machine_with(["HOME=home", "XDG_STATE_HOME=state"], () => {
    game = launch()
    expect press_and_wait(game, "").contains("Not saving")
    quit(game, "dw")
    expect has_complained(game, "HOME") and is_working_folder_untouched()
  })
}

test "whatever the variables hold, the save's place doesn't depend on the working folder" {
  values: List<Text?> = [none, "", "x", "./x", "../x", "~", "~/x", ".", " /x", "$HOME", "/x", "/y/"]
  (state, home) = (each(values), each(values))
  variables = [
    if state is some(value) { "XDG_STATE_HOME={value}" } else { "NO_STATE=" },
    if home is some(value) { "HOME={value}" } else { "NO_HOME=" },
  ]

  place: Text? = if state is some(path) and path.starts_with("/") {
    "{path.trim_suffix("/")}/kaleidoscope/save"
  } else if home is some(path) and path.starts_with("/") {
    "{path.trim_suffix("/")}/.local/state/kaleidoscope/save"
  } else {
    none
  }

  on_machine_with([variables[0], variables[1]], () => {
    // These were saved under a relative path, and are neither loaded nor touched.
    for folder in ["x", "x/.local/state"] {
      scenarios.write_file("{folder}/kaleidoscope/save", after_keys(1, escape).save())
    }

    var expected = main_host().edit_disk(disk => copy disk.files)
    if place is some(path) { expected[path] = after_keys(1, "dw").save() }

    game = launch()
    expect press_and_wait(game, "dw").contains("Not saving") == (place is none)
    quit(game)
    expect if place is none { has_complained(game, "HOME") } else { game.stderr() == "" }
    expect main_host().edit_disk(disk => copy disk.files) == expected
  })
}

test "--no-save makes no folder, and reads no save" {
  on_machine(() => {
    quit(launch("--no-save"), "dw")
    expect not main_host().edit_disk(disk => disk.is_folder("/state"))

    quit(launch(), "dwww")
    saved = read_file_bytes(save_path)
    guest = launch("--no-save 1")
    expect press(guest, "").contains("0 (par 17)")
    quit(guest, "d")
    expect read_file_bytes(save_path) == saved and guest.stderr() == ""
  })
}

test "if the folder can't be opened, the game goes on, and says why at the end" {
  on_machine(() => {
    scenarios.write_file("/state", "plain")
    game = launch("7")
    game.resize(54, 13)
    words = press_and_wait(game, "ssdsa", (54, 13))
    for part in ["4 (par", "Not saving", "Nothing moves: glass would", "hit a scratch."] {
      expect words.contains(part)
    }

    quit(game)
    expect has_complained(game, "it isn't a folder") and read_file("/state") == "plain"
  })
}

test "a save that can't be read is left alone for the whole run" {
  on_machine(() => {
    quit(launch(), "dw")
    main_host().edit_disk(disk => { disk.denied = [save_path] })
    game = launch()
    main_host().edit_disk(disk => { disk.denied = [] })
    expect press(game, "n").contains("Not saving")
    quit(game, "as")
    expect has_complained(game, "denied")
    expect press(launch(), "") == after_keys(1, "dw").words()
  })
}

test "a save that's a link is neither opened nor replaced" {
  on_machine(() => {
    target: Path = "/state/kaleidoscope/elsewhere"
    scenarios.write_file(target.display(), sample_save())
    from_outside(() => file_details.make_symlink(target, save_path))
    game = launch()
    words = press_and_wait(game, "")
    expect words.contains("1. First Light") and words.contains("Steps 0 (")
    expect words.contains("Not saving") and not words.contains("damaged")

    quit(game, "dw")
    expect has_complained(game, "link") and read_file_bytes(target.display()) == sample_save()
    expect from_outside(() => file_details.link_target(save_path)) == target.display()
  })
}
