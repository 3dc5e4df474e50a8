// Games that want the folder at the same time.
import server/scenarios { start_command, wait }
import ./machine { has_complained, launch, on_machine, press, press_and_wait, quit, remove_folder }
import ./sitting { after_keys }

with scenarios

test "a second game is turned away, unless it doesn't save" {
  on_machine(() => {
    first = launch()
    _ = press(first, "dw")

    second = start_command("", has_terminal: each(true, false))
    expect second.wait_for_exit(5s) == 1
    said = second.stderr()
    expect said.lines().size == 1
      and said.contains("another game is open")
      and said.contains("--no-save")

    guest = launch("--no-save")
    expect press(guest, "").contains("0 (par 17)") and press(guest, "").contains("Not saving")
    quit(guest, "dwww")
    quit(first)
    expect press(launch(), "") == after_keys(1, "dw").words()
  })
}

test "of games that start together, just one gets the folder" {
  on_machine(() => {
    games = simulate(only: [], () => {
      started = [0, 1, 2].map(_ => start_command("", has_terminal: true))
      wait(1m)
      started
    })

    expect games.count(game => game.exit_code() == 1) == 2
    expect games.count(game => game.exit_code() is none) == 1
  })
}

test "a game whose folder was removed doesn't write over the save of a later one" {
  on_machine(() => {
    first = launch()
    remove_folder()
    second = launch("2")
    _ = press(second, "as")
    has_ended = each(true, false)
    if has_ended { quit(second) }

    expect press_and_wait(first, "d").contains("Not saving")
    quit(first)
    expect has_complained(first, if has_ended { "exists" } else { "another game" })
    if not has_ended { quit(second) }
    expect press(launch(), "") == after_keys(2, "as").words()
  })
}
