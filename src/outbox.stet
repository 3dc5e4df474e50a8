// Carries progress from the view to the task that writes it, and news of a failure back.
import tasks
import ./app { Progress }

pub const work_changed = tasks.Notify.new()
pub const failure_changed = tasks.Notify.new()

pub shared port Outbox = Tray { offer, is_due, is_busy, begin_write, end_write, last_failure }

pub type Tray {
  latest: Progress,
  is_waiting: Bool = false,  // no write of `latest` has begun
  is_writing: Bool = false,
  failure: Text? = none,  // why the last write failed, if it did
}

pub fn Tray.new(take saved: Progress) -> Tray { Tray { latest: saved } }

fn Tray.offer(edit self, take progress: Progress) {
  if progress == @latest { return }
  @latest = progress
  @is_waiting = true
  work_changed.wake_all()
}

fn Tray.is_due(self) -> Bool { @is_waiting }

fn Tray.is_busy(self) -> Bool { @is_waiting or @is_writing }

fn Tray.begin_write(edit self) -> Progress {
  @is_waiting = false
  @is_writing = true
  @latest
}

fn Tray.end_write(edit self, take failure: Text?) {
  if failure != @failure { failure_changed.wake_all() }
  @failure = failure
  @is_writing = false
  work_changed.wake_all()
}

fn Tray.last_failure(self) -> Text? { @failure }
