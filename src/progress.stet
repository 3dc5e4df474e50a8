// What's kept between runs, and how the state is restored from it.
part of app

// This has no positions, so those can only come from playing by the rules.
pub data Progress {
  open: ChamberNumber,
  tries: Map<ChamberNumber, List<Action>>,
  fewest_steps: Map<ChamberNumber, Size>,
}

pub Progress is Bytes { is_saved = true }

pub spec fn Progress.is_of(self, state: App) -> Bool {
  @open == state.number
    and @fewest_steps == state.fewest_steps
    and every number: ChamberNumber { @tries.get(number) == state.try_at(number)?.actions }
}

pub spec fn beats_no_par(fewest_steps: Map<ChamberNumber, Size>) -> Bool {
  every number, steps in fewest_steps { steps >= chambers.all[number - 1].solution.size }
}

// Whether this has the same chamber open as `before`, the same marks, and each of its tries.
pub spec fn App.carries_on(self, before: App) -> Bool {
  @number == before.number
    and @fewest_steps == before.fewest_steps
    and every number: ChamberNumber {
      if before.try_at(number) is some(was) { @try_at(number) is some(now) and now.stands_as(was) }
    }
}

pub fn App.progress(self) -> Progress {
  claim result.is_of(self)

  var tries = Map<ChamberNumber, List<Action>>()
  for number, kept in @other_tries { tries[number] = kept.actions }
  tries[@number] = @play.actions
  Progress { open: @number, tries, fewest_steps: @fewest_steps }
}

// The state that has made this progress, or none if play couldn't have.
pub fn App.restored(saved: Progress) -> App? {
  claim if result is some(state) {
    saved.is_of(state)
      and beats_no_par(state.fewest_steps)
      and state.mode is :playing
      and state.play.outcome is none
  }

  // A state's own progress is never refused, and gives back each try as it stood.
  claim every original: App {
    if saved.is_of(original) and beats_no_par(original.fewest_steps) {
      result is some(state) and state.carries_on(original)
    }
  }

  if saved.fewest_steps.any((number, steps) => steps < chambers.all[number - 1].par()) {
    return none
  }

  var other_tries = Map<ChamberNumber, Frozen<Play>>()
  for number, actions in saved.tries {
    invariant every other: ChamberNumber {
      other_tries.has(other) == (saved.tries.has(other) and not _rest.has(other))
    }

    invariant every other, kept in other_tries {
      identical(kept.start().board, start_of(other))
        and saved.tries.get(other) == kept.actions
        and kept.outcome is none
    }

    invariant every other, kept in other_tries {
      every original: Play {
        if identical(original.start().board, start_of(other)) and original.actions == kept.actions {
          kept.stands_as(original)
        }
      }
    }

    other_tries[number] = Frozen.of(try Play.replayed(start_of(number), actions))
  }

  play = (try other_tries.swap_remove(saved.open)).into_owned()
  App { number: saved.open, play, fewest_steps: saved.fewest_steps, other_tries }
}
