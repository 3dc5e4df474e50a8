// The state of the game: which chamber is open, and the player's tries and marks. It knows nothing
// of the screen.
import bytes { Bytes }
import ./board { Board }
import ./chamber { Chamber }
import ./chambers
import ./geometry { Direction }
import ./play { Action, Play }
import ./scene { Obstruction, Scene }

pub type ChamberNumber = Int where 1 <= it <= chambers.all.size, "there's no such chamber"

// In every mode but `playing`, the player's own try is left as it is.
pub type Mode =
  | playing
  | peeking         // at what the next mirrors would show
  | watching(Play)  // the stored solution
  | reading_help
  | reading_progress

pub type App {
  pub readonly number: ChamberNumber,
  pub readonly play: Play,
  pub readonly mode: Mode = :playing,
  pub readonly fewest_steps: Map<ChamberNumber, Size> = Map(),  // for each chamber that was escaped
  pub readonly has_damage_notice: Bool = false,
  // The tries at the chambers that were left. They're frozen because each key copies the App.
  other_tries: Map<ChamberNumber, Frozen<Play>> = Map(),
}
  // Each try began at its own chamber's start.
  claim identical(@play.start().board, start_of(@number)) and not @other_tries.has(@number)
  claim every number, kept in @other_tries { identical(kept.start().board, start_of(number)) }

  // The solution that's being watched is the open chamber's.
  claim if @mode is :watching(replay) { identical(replay.start().board, start_of(@number)) }

fn start_of(number: ChamberNumber) -> Board { chambers.all[number - 1].start() }

fn new_play(number: ChamberNumber) -> Play { Play.new(start_of(number)) }

pub fn App.new(number: ChamberNumber) -> App { App { number, play: new_play(number) } }

// A fresh start, in place of a damaged save.
pub fn App.after_damage() -> App { App { ..App.new(1), has_damage_notice: true } }

pub fn App.dismiss_damage_notice(edit self) {
  claim identical(self, App { ..old self, has_damage_notice: false })

  @has_damage_notice = false
}

pub fn App.chamber(self) -> Chamber { chambers.all[@number - 1] }

// What's kept between runs. It has no positions, so those can only come from playing by the rules.
pub data Progress {
  open: ChamberNumber,
  tries: Map<ChamberNumber, List<Action>>,
  fewest_steps: Map<ChamberNumber, Size>,
}

pub Progress is Bytes { is_saved = true }

pub spec fn Progress.is_of(self, state: App) -> Bool {
  @open == state.number
    and @fewest_steps == state.fewest_steps
    and every number: ChamberNumber { @tries.get(number) == state.try_at(number)?.actions }
}

pub spec fn beats_no_par(fewest_steps: Map<ChamberNumber, Size>) -> Bool {
  every number, steps in fewest_steps { steps >= chambers.all[number - 1].solution.size }
}

// Whether this has the same chamber open as `before`, the same marks, and each of its tries.
pub spec fn App.carries_on(self, before: App) -> Bool {
  @number == before.number
    and @fewest_steps == before.fewest_steps
    and every number: ChamberNumber {
      if before.try_at(number) is some(was) { @try_at(number) is some(now) and now.stands_as(was) }
    }
}

pub fn App.progress(self) -> Progress {
  claim result.is_of(self)

  var tries = Map<ChamberNumber, List<Action>>()
  for number, kept in @other_tries { tries[number] = kept.actions }
  tries[@number] = @play.actions
  Progress { open: @number, tries, fewest_steps: @fewest_steps }
}

// The state that has made this progress, or none if play couldn't have.
pub fn App.restored(saved: Progress) -> App? {
  claim if result is some(state) {
    saved.is_of(state)
      and beats_no_par(state.fewest_steps)
      and state.mode is :playing
      and state.play.outcome is none
  }

  // A state's own progress is never refused, and gives back each try as it stood.
  claim every original: App {
    if saved.is_of(original) and beats_no_par(original.fewest_steps) {
      result is some(state) and state.carries_on(original)
    }
  }

  if saved.fewest_steps.any((number, steps) => steps < chambers.all[number - 1].par()) {
    return none
  }

  var other_tries = Map<ChamberNumber, Frozen<Play>>()
  for number, actions in saved.tries {
    invariant every other: ChamberNumber {
      other_tries.has(other) == (saved.tries.has(other) and not _rest.has(other))
    }

    invariant every other, kept in other_tries {
      identical(kept.start().board, start_of(other))
        and saved.tries.get(other) == kept.actions
        and kept.outcome is none
    }

    invariant every other, kept in other_tries {
      every original: Play {
        if identical(original.start().board, start_of(other)) and original.actions == kept.actions {
          kept.stands_as(original)
        }
      }
    }

    other_tries[number] = Frozen.of(try Play.replayed(start_of(number), actions))
  }

  play = (try other_tries.swap_remove(saved.open)).into_owned()
  App { number: saved.open, play, fewest_steps: saved.fewest_steps, other_tries }
}

// The try at a chamber, if it has been opened.
spec fn App.try_at(self, number: ChamberNumber) -> Play? {
  if number == @number { @play } else { @other_tries.get(number)?.value }
}

pub fn App.has_escaped(self) -> Bool {
  spec now = @play.now.board.scene
  claim result == (now.layout.tiles.get(now.dust) is some(:exit))

  @play.now.board.has_escaped()
}

pub fn App.has_every_mark(self) -> Bool { @fewest_steps.size == chambers.all.size }

pub fn App.is_at_ending(self) -> Bool { @mode is :reading_progress and @has_every_mark() }

pub fn App.step(edit self, direction: Direction) {
  // The history is kept, and gains each step that was made.
  claim if not (old self).has_escaped() and @play.outcome is some(:made(_)) {
    @play.follows(old @play)
  } else {
    @play.stands_as(old @play)
  }

  claim identical(self, App { ..old self, play: @play, fewest_steps: @fewest_steps, mode: @mode })

  // The ending opens by itself just when the last missing mark is earned.
  claim if @has_every_mark() and not (old self).has_every_mark() {
    @mode is :reading_progress
  } else {
    identical(@mode, old @mode)
  }

  // Only an escape changes a mark, and then it's this chamber's, which keeps its best.
  spec marks = old @fewest_steps
  claim every number: ChamberNumber {
    @fewest_steps.get(number)
      == if number == old @number and @has_escaped() {
        min(@play.now.steps, marks.get(number) else @play.now.steps)
      } else {
        marks.get(number)
      }
  }

  @play.step(direction)
  if @has_escaped() {
    had_every_mark = @has_every_mark()
    edit fewest = @fewest_steps.get_or_insert(@number, @play.now.steps)
    fewest = min(fewest, @play.now.steps)
    if @has_every_mark() and not had_every_mark { @mode = :reading_progress }
  }
}

spec fn App.differs_only_in_play(self, before: App) -> Bool {
  identical(self, App { ..before, play: @play })
}

pub fn App.undo(edit self) {
  claim @play.is_undo_of(old @play) and @differs_only_in_play(old self)

  @play.undo()
}

pub fn App.restart(edit self) {
  claim @play.is_restart_of(old @play) and @differs_only_in_play(old self)

  @play.restart()
}

// Opens the chamber that's `offset` after this one, as it was left. The first follows the last.
pub fn App.change_chamber(edit self, offset: Int) {
  claim @number == (old @number - 1 + offset).floor_mod(chambers.all.size) + 1

  // No try is lost or changed, and a chamber's first visit begins at its start.
  claim every number: ChamberNumber {
    if (old self).try_at(number) is some(was) {
      @try_at(number) is some(now) and now.stands_as(was)
    } else if number == @number {
      @play.stands_as(new_play(number))
    } else {
      @try_at(number) is none
    }
  }

  // The marks stay too, but no refusal is left showing.
  claim identical(@fewest_steps, old @fewest_steps) and @play.outcome is none

  @mode = :playing
  @other_tries[@number] = Frozen.of(@play)
  @number = (@number - 1 + offset).floor_mod(chambers.all.size) + 1
  @play = if @other_tries.swap_remove(@number) is some(kept) {
    kept.value
  } else {
    new_play(@number)
  }

  @play.forget_outcome()
}

spec fn App.differs_only_in_mode(self, before: App) -> Bool {
  identical(self, App { ..before, mode: @mode })
}

pub fn App.can_peek(self) -> Bool { @chamber().notches.size > 1 and not @has_escaped() }

pub fn App.peek(edit self) {
  claim @differs_only_in_mode(old self)

  if @can_peek() { @mode = :peeking }
}

pub fn App.watch_solution(edit self) {
  claim @differs_only_in_mode(old self)

  @mode = :watching(new_play(@number))
}

pub fn App.is_replay_running(self) -> Bool {
  @mode is :watching(replay) and not replay.now.board.has_escaped()
}

pub fn App.advance_replay(edit self) {
  claim @differs_only_in_mode(old self)

  solution = @chamber().solution_steps()
  if edit @mode is :watching(replay) and solution.get(replay.now.steps) is some(direction) {
    replay.step(direction)
  }
}

// Hands the player the position that a running solution has reached.
pub fn App.play_on(edit self) {
  claim if old @mode is :watching(replay) and not replay.now.board.has_escaped() {
    @play.is_takeover_of(replay, old @play) and @mode is :playing
  } else {
    identical(self, old self)
  }

  // The player gets what they were looking at, and never an escape, which a key could then record.
  claim if (old self).is_replay_running() {
    identical(@sight(), (old self).sight())
      and @steps_shown() == (old self).steps_shown()
      and not @has_escaped()
  }

  // The open chamber, the marks and the other tries stay as they are.
  claim identical(self, App { ..old self, play: @play, mode: @mode })

  if @is_replay_running() and @mode is :watching(replay) {
    @play.take_over(replay)
    @mode = :playing
  }
}

pub fn App.open_help(edit self) {
  claim @differs_only_in_mode(old self)

  @mode = :reading_help
}

pub fn App.open_progress(edit self) {
  claim @differs_only_in_mode(old self)

  @mode = :reading_progress
}

pub fn App.resume(edit self) {
  claim @differs_only_in_mode(old self) and @mode is :playing

  @mode = :playing
}

// The scene to draw, and what to highlight in it.
pub fn App.sight(self) -> (Scene, List<Obstruction>) {
  match @mode {
    :playing | :reading_help | :reading_progress => (@play.now.board.scene, @play.obstructions())
    :watching(replay) => (replay.now.board.scene, [])
    :peeking => preview_turn(@play.now.board.scene)
  }
}

pub fn App.steps_shown(self) -> Size {
  if @mode is :watching(replay) { replay.now.steps } else { @play.now.steps }
}

fn preview_turn(now: Scene) -> (Scene, List<Obstruction>) {
  turned = Scene { ..now, notch: now.next_notch() }

  // The dust will be on the rim by then, so it isn't in the way.
  obstructions = turned.obstructions().filter(found => found.obstacle is not :dust)
  (if obstructions.is_empty() { turned.settled() } else { turned }, obstructions)
}

// After a step, what's to be drawn is the board's own answer: its scene, and all that it blames.
pub fn step_is_shown(before: App, direction: Direction) -> ProofOnly<Bool> {
  require before.mode is :playing and not before.has_escaped()

  claim result

  var judged = copy before.play.now.board, after = copy before
  outcome = judged.step(direction)
  after.step(direction)
  (shown, highlights) = after.sight()
  proof_only(
    identical(shown, judged.scene) and after.play.outcome == outcome and match outcome {
      :made(_) => highlights.is_empty()
      :refused(_, named) => highlights == named
    }
  )
}
