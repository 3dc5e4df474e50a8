// Leaving the try for a peek, the solution or a page, and coming back to it.
part of app

// In every mode but `playing`, the player's own try is left as it is.
pub type Mode =
  | playing
  | peeking         // at what the next mirrors would show
  | watching(Play)  // the stored solution
  | reading_help
  | reading_progress

spec fn App.differs_only_in_mode(self, before: App) -> Bool {
  identical(self, App { ..before, mode: @mode })
}

pub fn App.resume(edit self) {
  claim @differs_only_in_mode(old self) and @mode is :playing

  @mode = :playing
}

pub fn App.can_peek(self) -> Bool { @chamber().notches.size > 1 and not @has_escaped() }

pub fn App.peek(edit self) {
  claim @differs_only_in_mode(old self)

  if @can_peek() { @mode = :peeking }
}

pub fn App.watch_solution(edit self) {
  claim @differs_only_in_mode(old self)

  @mode = :watching(new_play(@number))
}

pub fn App.is_replay_running(self) -> Bool {
  @mode is :watching(replay) and not replay.now.board.has_escaped()
}

pub fn App.advance_replay(edit self) {
  claim @differs_only_in_mode(old self)

  solution = @chamber().solution_steps()
  if edit @mode is :watching(replay) and solution.get(replay.now.steps) is some(direction) {
    replay.step(direction)
  }
}

// Hands the player the position that a running solution has reached.
pub fn App.play_on(edit self) {
  claim if old @mode is :watching(replay) and not replay.now.board.has_escaped() {
    @play.is_takeover_of(replay, old @play) and @mode is :playing
  } else {
    identical(self, old self)
  }

  // The player gets what they were looking at, and never an escape, which a key could then record.
  claim if (old self).is_replay_running() {
    identical(@sight(), (old self).sight())
      and @steps_shown() == (old self).steps_shown()
      and not @has_escaped()
  }

  // The open chamber, the marks and the other tries stay as they are.
  claim identical(self, App { ..old self, play: @play, mode: @mode })

  if @is_replay_running() and @mode is :watching(replay) {
    @play.take_over(replay)
    @mode = :playing
  }
}

pub fn App.open_help(edit self) {
  claim @differs_only_in_mode(old self)

  @mode = :reading_help
}

pub fn App.open_progress(edit self) {
  claim @differs_only_in_mode(old self)

  @mode = :reading_progress
}

pub fn App.is_at_ending(self) -> Bool { @mode is :reading_progress and @has_every_mark() }
