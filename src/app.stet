// The state of the game: which chamber is open, and the player's tries and marks. It knows nothing
// of the screen.
part modes, progress, sight

import bytes { Bytes }
import ./board { Board }
import ./chamber { Chamber }
import ./chambers
import ./geometry { Direction }
import ./play { Action, Play }
import ./scene { Obstruction, Scene }

pub type ChamberNumber = Int where 1 <= it <= chambers.all.size, "there's no such chamber"

pub type App {
  pub readonly number: ChamberNumber,
  pub readonly play: Play,
  pub readonly mode: Mode = :playing,
  pub readonly fewest_steps: Map<ChamberNumber, Size> = Map(),  // for each chamber that was escaped
  pub readonly has_damage_notice: Bool = false,
  // The tries at the chambers that were left. They're frozen because each key copies the App.
  other_tries: Map<ChamberNumber, Frozen<Play>> = Map(),
}
  // Each try began at its own chamber's start.
  claim identical(@play.start().board, start_of(@number)) and not @other_tries.has(@number)
  claim every number, kept in @other_tries { identical(kept.start().board, start_of(number)) }

  // The solution that's being watched is the open chamber's.
  claim if @mode is :watching(replay) { identical(replay.start().board, start_of(@number)) }

fn start_of(number: ChamberNumber) -> Board { chambers.all[number - 1].start() }

fn new_play(number: ChamberNumber) -> Play { Play.new(start_of(number)) }

pub fn App.new(number: ChamberNumber) -> App { App { number, play: new_play(number) } }

// A fresh start, in place of a damaged save.
pub fn App.after_damage() -> App { App { ..App.new(1), has_damage_notice: true } }

pub fn App.dismiss_damage_notice(edit self) {
  claim identical(self, App { ..old self, has_damage_notice: false })

  @has_damage_notice = false
}

pub fn App.chamber(self) -> Chamber { chambers.all[@number - 1] }

// The try at a chamber, if it has been opened.
spec fn App.try_at(self, number: ChamberNumber) -> Play? {
  if number == @number { @play } else { @other_tries.get(number)?.value }
}

pub fn App.has_escaped(self) -> Bool {
  spec now = @play.now.board.scene
  claim result == (now.layout.tiles.get(now.dust) is some(:exit))

  @play.now.board.has_escaped()
}

pub fn App.has_every_mark(self) -> Bool { @fewest_steps.size == chambers.all.size }

pub fn App.step(edit self, direction: Direction) {
  // The history is kept, and gains each step that was made.
  claim if not (old self).has_escaped() and @play.outcome is some(:made(_)) {
    @play.follows(old @play)
  } else {
    @play.stands_as(old @play)
  }

  claim identical(self, App { ..old self, play: @play, fewest_steps: @fewest_steps, mode: @mode })

  // The ending opens by itself just when the last missing mark is earned.
  claim if @has_every_mark() and not (old self).has_every_mark() {
    @mode is :reading_progress
  } else {
    identical(@mode, old @mode)
  }

  // Only an escape changes a mark, and then it's this chamber's, which keeps its best.
  spec marks = old @fewest_steps
  claim every number: ChamberNumber {
    @fewest_steps.get(number)
      == if number == old @number and @has_escaped() {
        min(@play.now.steps, marks.get(number) else @play.now.steps)
      } else {
        marks.get(number)
      }
  }

  @play.step(direction)
  if @has_escaped() {
    had_every_mark = @has_every_mark()
    edit fewest = @fewest_steps.get_or_insert(@number, @play.now.steps)
    fewest = min(fewest, @play.now.steps)
    if @has_every_mark() and not had_every_mark { @mode = :reading_progress }
  }
}

spec fn App.differs_only_in_play(self, before: App) -> Bool {
  identical(self, App { ..before, play: @play })
}

pub fn App.undo(edit self) {
  claim @play.is_undo_of(old @play) and @differs_only_in_play(old self)

  @play.undo()
}

pub fn App.restart(edit self) {
  claim @play.is_restart_of(old @play) and @differs_only_in_play(old self)

  @play.restart()
}

// Opens the chamber that's `offset` after this one, as it was left. The first follows the last.
pub fn App.change_chamber(edit self, offset: Int) {
  claim @number == (old @number - 1 + offset).floor_mod(chambers.all.size) + 1

  // No try is lost or changed, and a chamber's first visit begins at its start.
  claim every number: ChamberNumber {
    if (old self).try_at(number) is some(was) {
      @try_at(number) is some(now) and now.stands_as(was)
    } else if number == @number {
      @play.stands_as(new_play(number))
    } else {
      @try_at(number) is none
    }
  }

  // The marks stay too, but no refusal is left showing.
  claim identical(@fewest_steps, old @fewest_steps) and @play.outcome is none

  @mode = :playing
  @other_tries[@number] = Frozen.of(@play)
  @number = (@number - 1 + offset).floor_mod(chambers.all.size) + 1
  @play = if @other_tries.swap_remove(@number) is some(kept) {
    kept.value
  } else {
    new_play(@number)
  }

  @play.forget_outcome()
}
