// What comes back at the next start. Each other subject of saving has a saving_*.tests of its own.
import extra/term_ui as ui
import server/scenarios { wait }
import ./machine {
  frame_of, launch, on_machine, press, press_and_wait, quit, sample_save, saved_bytes,
}
import ./save_format
import ./sitting { after_keys, solution_keys }

with scenarios

test "each try comes back with its history, and a number only chooses the open chamber" {
  on_machine(() => {
    quit(launch(), "dwwwnas")

    second = launch()
    expect press(second, "") == after_keys(2, "as").words()
      and press(second, "").contains("2 (par 20)")
    expect press(second, "p") == after_keys(1, "dwww").words()
      and press(second, "").contains("░▗▖░")
    expect press(second, "u") == after_keys(1, "dww").words()
    quit(second)

    third = launch("2")
    expect press(third, "") == after_keys(2, "as").words()
    expect press(third, "uuu") == after_keys(2, "").words()
    expect press(third, "p") == after_keys(1, "dww").words()
    quit(third)
    expect third.stderr() == ""
  })
}

test "a try that was played on from the solution is saved like any other" {
  own_keys = each("", "ww")
  on_machine(() => {
    first = launch()
    first.type_text("{own_keys}v")
    wait(1350ms)
    expect press(first, "").contains("4 (par 17)")
    quit(first, "\rn")

    second = launch()
    expect press(second, "") == after_keys(2, "").words()
    expect press(second, "p") == after_keys(1, "dwww").words()
      and press(second, "").contains("░▗▖░")
    expect press(second, "u") == after_keys(1, "dww").words()
    expect press(second, "uuuu") == after_keys(1, own_keys).words()
  })
}

test "Ctrl-C keeps the mirrors and a restart, but no refusal or peek" {
  on_machine(() => {
    first = launch("9")
    expect press(first, "dww").contains("walk into a wall")
    first.type_text(" \x03")
    expect first.wait_for_exit(5s) == 130

    second = launch()
    expect press(second, "") == after_keys(9, "dw").words() and press(second, "").contains("| [\\]")
    expect ui.highlighted_text(frame_of(second)).is_blank()
    quit(second, "r")

    third = launch()
    expect press(third, "") == after_keys(9, "").words() and press(third, "").contains("[|] \\")
    expect press(third, "u") == after_keys(9, "dw").words()
  })
}

test "SIGTERM keeps the best mark, and a solution that was watched earns none" {
  on_machine(() => {
    long_way = "dadwwwwwaaaasssssss"
    quit(launch(), long_way)

    second = launch()
    expect press(second, "").contains("19 (par 17)") and press(second, "").contains("Out! Enter")
    page = press(second, "m")
    expect page.contains(">1 ◆ First Light 19/17") and page.count("·") == 13
    expect press(second, "r") == after_keys(1, long_way).words()
    _ = press(second, "rdwwwwwaaaasssssssr{long_way}nv")
    wait(10s)
    expect press(second, "").contains("20 (par 20)")
    second.signal(:term)
    expect second.wait_for_exit(5s) == 143

    third = launch()
    expect press(third, "").contains("0 (par 20)")
    marks = press(third, "m")
    expect marks.contains("1 ★ First Light 17/17") and marks.contains(">2 · Narrow Ways -/20")
  })
}

test "escapes from every run count toward the ending, which isn't open at the next start" {
  on_machine(() => {
    for number in reverse 2..=14 { quit(launch("{number}"), solution_keys(number)) }

    last = launch("1")
    ending = press(last, solution_keys(1))
    expect ending.contains("Daylight!") and ending.contains("best/par") and ending.count("★") == 14
    expect press(last, "q").contains("17 (par 17)")
    quit(last)

    again = launch()
    for keys in ["", "uuss"] { expect press(again, keys).contains("17 (par 17)") }
    expect press(again, "m") == ending
    again.resize(54, 13)
    small = press_and_wait(again, "", (54, 13))
    expect small.contains("the only one of you.") and small.count("★") == 14
  })
}

test "a kill or a power cut keeps all but the last two seconds, and a hangup keeps all" {
  on_machine(() => {
    first = launch()
    first.type_text("dwww")
    wait(2s)
    if each(true, false) { first.signal(:kill) } else { scenarios.power_loss() }

    second = launch()
    expect press(second, "") == after_keys(1, "dwww").words()
    _ = press(second, "w")
    expect press(second, "w").contains("6 (par")
    if each(true, false) { second.signal(:hup) } else { second.close_input() }
    expect press(launch(), "") == after_keys(1, "dwwwww").words()
  })
}

test "keys that never pause don't put a write off" {
  on_machine(() => {
    game = launch()
    for _ in 0..150 { _ = press(game, "da") }
    for _ in 0..20 {
      _ = press(game, "da")
      wait(90ms)
    }

    scenarios.power_loss()
    expect save_format.decode(saved_bytes()) is some(state) and state.play.now.steps >= 300
  })
}

test "a save has just these bytes, and they give back each try with its history" {
  on_machine(() => {
    quit(launch(), "dwrdna")
    expect saved_bytes() == sample_save() and sample_save().size == 45

    game = launch()
    expect press(game, "").contains("2. Narrow Ways") and press(game, "").contains("Steps 1 (")
    expect press(game, "p").contains("1. First Light") and press(game, "").contains("Steps 1 (")
    expect press(game, "u").contains("Steps 0 (")
    expect press(game, "u").contains("Steps 2 (")
  })
}
