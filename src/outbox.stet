// Carries progress from the view to the task that writes it, and news of a failure or a delay back.
import tasks
import ./app { Progress }

pub const work_changed = tasks.Notify.new()
pub const write_ended = tasks.Notify.new()

pub shared port Outbox = Tray { offer, is_due, busy_since, begin_write, end_write, last_failure }

pub type Tray {
  latest: Progress,
  waiting_since: MonotonicTime? = none,  // the oldest change that no write has taken
  writing_since: MonotonicTime? = none,  // the oldest change in the write that's under way
  failure: Text? = none,                 // why the last write failed, if it did
}

pub fn Tray.new(take saved: Progress) -> Tray { Tray { latest: saved } }

fn Tray.offer(edit self, take progress: Progress, now: MonotonicTime) {
  if progress == @latest { return }
  @latest = progress
  @waiting_since = @waiting_since else now
  work_changed.wake_all()
}

fn Tray.is_due(self) -> Bool { @waiting_since is not none }

// When the oldest change was made that's waiting or being written.
fn Tray.busy_since(self) -> MonotonicTime? { @writing_since else @waiting_since }

fn Tray.begin_write(edit self) -> Progress {
  @writing_since = @waiting_since.take()
  @latest
}

fn Tray.end_write(edit self, take failure: Text?) {
  @failure = failure
  @writing_since = none
  write_ended.wake_all()
  work_changed.wake_all()
}

fn Tray.last_failure(self) -> Text? { @failure }
