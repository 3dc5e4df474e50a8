// Playing and ending on a slow disk, and the warning that it brings.
import server/scenarios { read_file_bytes, set_disk_fault, wait }
import ./machine {
  Ending, end, frame_of, has_complained, launch, launch_from, on_machine, press, quit, save_path,
  saved_bytes, steps_saved,
}
import ./sitting { after_keys, words_of }

with scenarios

const tick = 250ms

type SyncTicks = Int where 0 <= it <= 12
type Pause = Int where 1 <= it <= 12
type Pauses = List<Pause> where 1 <= it.size <= 5

test "keys don't wait for a slow disk, and those pressed during a write are kept" {
  on_machine(() => {
    game = launch()
    set_disk_fault(:slow(1s))
    for steps, key in ["d", "w", "w"] { expect press(game, key).contains("{steps + 1} (par") }
    if each(true, false) { game.type_text("q") } else { game.signal(:term) }
    expect game.wait_for_exit(10s) is not none and game.stderr() == ""
    set_disk_fault(:ok)
    expect press(launch(), "") == after_keys(1, "dww").words()
  })
}

test "on a slow disk, the warning comes and goes without a key" {
  on_machine(() => {
    game = launch_from("")
    set_disk_fault(:slow(6s))
    expect press(game, "dwww") == after_keys(1, "dwww").words()
    wait(3s)
    expect press(game, "").contains("Not saving")
    wait(1m)
    expect press(game, "") == after_keys(1, "dwww").words()

    game.signal(:kill)
    set_disk_fault(:ok)
    expect press(launch(), "") == after_keys(1, "dwww").words()
  })
}

test "on an ordinary disk, a held key never brings the warning" {
  on_machine(() => {
    game = launch_from("")
    set_disk_fault(:slow(each(1ms, 200ms)))
    for count in 0..150 {
      game.type_text(if count % 2 == 0 { "d" } else { "a" })
      wait(33ms)
    }

    wait(5s)
    expect press(game, "").contains("150 (par")
    expect not game.terminal_output().contains("Not saving")
  })
}

// The save shows a step one sync before that step is safe. Times may be 100 ms off either way.
test "the warning shows just while a step that's over two seconds old could be lost" (
  sync_ticks: SyncTicks,
  pauses: Pauses,
) {
  on_machine(() => {
    game = launch_from("")
    set_disk_fault(:slow(tick * sync_ticks + 1ms), optional: true)
    var made = List<MonotonicTime>(), seen = List<MonotonicTime>(), has_warning = false
    for pause in pauses {
      game.type_text(if made.size % 2 == 0 { "d" } else { "a" })
      made.push(Clock.monotonic())
      for _ in 0..pause {
        wait(tick)
        now = Clock.monotonic()
        seen.grow_to(steps_saved(), now)
        has_warning = words_of(frame_of(game)).contains("Not saving")
        surely_safe = seen.count(at => now - at > tick * sync_ticks + 100ms)
        if made.count(at => now - at > 2100ms) > seen.size { expect has_warning }
        if made.count(at => now - at > 1900ms) <= surely_safe { expect not has_warning }
      }
    }

    old_steps = made.count(at => Clock.monotonic() - at > 2100ms)
    scenarios.power_loss()
    expect has_warning or steps_saved() >= old_steps
  })
}

test "with nothing to write, quitting makes no save, and doesn't wait for the disk" {
  has_save = each(true, false)
  on_machine(() => {
    game = launch_from(if has_save { "da" } else { "" })
    set_disk_fault(:slow(6s), optional: true)
    quit(game)
    expect game.stderr() == "" and (read_file_bytes(save_path) is not none) == has_save
  })
}

test "q waits for a slow disk, and a signal waits five seconds and then says what was lost" {
  ending = each(Ending.all)
  on_machine(() => {
    game = launch_from("")
    set_disk_fault(:slow(6s))
    _ = press(game, "dwww")
    end(game, ending, if ending is :q | :ctrl_c { 1m } else { 5100ms })
    if ending is :q | :ctrl_c {
      expect game.stderr() == "" and saved_bytes() == after_keys(1, "dwww").save()
    } else {
      expect has_complained(game, "busy")
    }
  })
}

test "however slow the disk, an ending keeps everything or says in one line that it didn't" (
  sync_ticks: u8,
  pause: Pause,
  ending: Ending,
) {
  on_machine(() => {
    game = launch_from("")
    set_disk_fault(:slow(tick * Int(sync_ticks) + 1ms))
    _ = press(game, "dwww")
    wait(tick * pause)
    end(game, ending, 5m)
    scenarios.power_loss()
    expect has_complained(game, "busy") or (game.stderr() == "" and steps_saved() == 4)
  })
}
