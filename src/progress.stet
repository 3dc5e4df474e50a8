// What's kept between runs, and how the state is restored from it.
part of app

// This has no positions, so those can only come from playing by the rules.
pub data Progress {
  open: ChamberNumber,
  tries: Map<ChamberNumber, List<Action>>,
  fewest_steps: Map<ChamberNumber, Size>,
}

pub Progress is Bytes { is_saved = true }

pub spec fn Progress.is_of(self, state: App) -> Bool {
  @open == state.number
    and @fewest_steps == state.fewest_steps
    and every number: ChamberNumber { @tries.get(number) == state.try_at(number)?.actions }
}

pub spec fn beats_no_par(fewest_steps: Map<ChamberNumber, Size>) -> Bool {
  every number, steps in fewest_steps { steps >= chambers.all[number - 1].solution.size }
}

// Whether this has the same chamber open as `before`, the same marks, and each of its tries.
pub spec fn App.carries_on(self, before: App) -> Bool {
  @number == before.number
    and @fewest_steps == before.fewest_steps
    and every number: ChamberNumber {
      if before.try_at(number) is some(was) { @try_at(number) is some(now) and now.stands_as(was) }
    }
}

pub fn App.progress(self) -> Progress {
  claim result.is_of(self)

  var tries = Map<ChamberNumber, List<Action>>()
  for number, kept in @other_tries { tries[number] = kept.actions }
  tries[@number] = @play.actions
  Progress { open: @number, tries, fewest_steps: @fewest_steps }
}

// The state that has made this progress, or none if play couldn't have.
pub fn App.restored(saved: Progress) -> App? {
  claim if result is some(state) {
    saved.is_of(state)
      and beats_no_par(state.fewest_steps)
      and state.mode is :playing
      and state.play.outcome is none
  }

  // A state's own progress is never refused, and gives back each try as it stood.
  claim every original: App {
    if saved.is_of(original) and beats_no_par(original.fewest_steps) {
      result is some(state) and state.carries_on(original)
    }
  }

  if saved.has_mark_below_par() { return none }
  var other_tries = try saved.replay_tries()
  play = (try other_tries.swap_remove(saved.open)).into_owned()
  App { number: saved.open, play, fewest_steps: saved.fewest_steps, other_tries }
}

fn Progress.has_mark_below_par(self) -> Bool {
  @fewest_steps.any((number, steps) => steps < chambers.all[number - 1].par())
}

// Whether `kept` is the try that was saved for this chamber, and the only one that could have been.
spec fn Progress.gives_try(self, number: ChamberNumber, kept: Play) -> Bool {
  identical(kept.start().board, start_of(number))
    and @tries.get(number) == kept.actions
    and kept.outcome is none
    and every original: Play {
      if identical(original.start().board, start_of(number)) and original.actions == kept.actions {
        kept.stands_as(original)
      }
    }
}

// Plays each try again from its chamber's start, or returns none if the rules don't allow a move.
fn Progress.replay_tries(self) -> Map<ChamberNumber, Frozen<Play>>? {
  claim if result is some(found) {
    (every number: ChamberNumber { found.has(number) == @tries.has(number) })
      and every number, kept in found { @gives_try(number, kept) }
  }

  claim every original: App {
    if @is_of(original) { result is not none }
  }

  var replayed = Map<ChamberNumber, Frozen<Play>>()
  for number, actions in @tries {
    invariant every other: ChamberNumber {
      replayed.has(other) == (@tries.has(other) and not _rest.has(other))
    }

    invariant every other, kept in replayed { @gives_try(other, kept) }

    replayed[number] = Frozen.of(try Play.replayed(start_of(number), actions))
  }

  replayed
}
