import ./app { ChamberNumber }
import ./chambers
import ./geometry { Direction }
import ./model
import ./play { Action }
import ./sitting { after_keys, solution_keys }

type Command = step(Direction) | undo | restart | next | previous | escape | play_on(u8)
type Commands = List<Command> where it.size <= 60

test "every try and mark comes back, with its whole history" (
  first: ChamberNumber,
  commands: Commands,
) {
  var state = App.new(first)
  for command in commands {
    match command {
      :step(direction) => state.step(direction)
      :undo => state.undo()
      :restart => state.restart()
      :next => state.change_chamber(1)
      :previous => state.change_chamber(-1)
      :escape => {
        state.restart()
        for direction in state.chamber().solution_steps() { state.step(direction) }
      }
      :play_on(stop) => {
        state.watch_solution()
        for _ in 0..(stop % state.chamber().solution.size) { state.advance_replay() }
        state.play_on()
      }
    }
  }

  var loaded = decode(encode(state.progress())) else panic("it was taken for damaged")
  expect loaded.number == state.number and loaded.fewest_steps == state.fewest_steps
  expect loaded.play.outcome is none
  for _ in chambers.all {
    expect loaded.play.now == state.play.now and loaded.play.past == state.play.past
    loaded.change_chamber(1)
    state.change_chamber(1)
  }
}

test "a refusal, peek, solution or page isn't kept" {
  state = after_keys(9, "dww" + each("", " ", "v", "?", "m")).state
  expect decode(encode(state.progress())) is some(loaded)
    and loaded.mode is :playing
    and loaded.play.outcome is none
    and loaded.play.now == state.play.now
}

test "a save that's cut short, is longer or has any byte changed is damaged" {
  contents = after_keys(1, solution_keys(1) + "rdnas").save()
  expect decode(contents) is not none and decode(contents + [0]) is none
  for at, byte in contents {
    expect decode(contents[..at]) is none
    for other in 0..=255 {
      var changed = copy contents
      changed[at] = u8(other)
      if other != byte { expect decode(changed) is none }
    }
  }
}

test "a good checksum doesn't excuse a mark below par" {
  number = each(1..=chambers.all.size)
  par = chambers.all[number - 1].solution.size
  steps = each(0, par - 1, par, par + 2)
  var progress = App.new(1).progress()
  progress.fewest_steps[number] = steps
  expect (decode(encode(progress)) is none) == (steps < par)
}

test "a good checksum doesn't excuse a wall, an idle restart or a step after the exit" {
  var progress = App.new(1).progress()
  escape = after_keys(1, solution_keys(1)).state.play.actions
  progress.tries[1] = each([Action.step(:left)], [Action.restart], escape + [Action.step(:up)])
  expect decode(encode(progress)) is none
}

type Actions = List<Action> where it.size <= 6

test "a forged try loads just when the plain model can play it" (
  number: ChamberNumber,
  actions: Actions,
) {
  var progress = App.new(number).progress()
  progress.tries[number] = actions
  loaded = decode(encode(progress))

  start = chambers.all[number - 1].start().scene
  var now = copy start, steps = 0
  for action in actions {
    (after, is_allowed) = match action {
      :step(direction) => {
        (next, blamed) = model.answer(now, direction)
        (next, blamed.is_empty())
      }
      :restart => (start, steps > 0)
    }

    if not is_allowed {
      expect loaded is none
      return
    }

    now = after
    steps = if action is :restart { 0 } else { steps + 1 }
  }

  expect loaded is some(state)
    and state.play.now.board.scene == now
    and state.play.now.steps == steps
}

test "no bytes crash the reader, even under a good checksum" (at: u8, noise: List<u8>) {
  var contents = bytes.encode(after_keys(1, solution_keys(1) + "nas").state.progress())
  for offset, byte in noise { contents[(at + offset) % contents.size] = byte }
  contents.put_be32(crc.crc32(0, contents))
  if decode(contents) is some(state) {
    expect state.fewest_steps.all(
      (number, steps) => steps >= chambers.all[number - 1].solution.size
    )
  }
}
