// Keeps a run from ending while the next one could still be harmed by what this one did.
import tasks

pub shared port Settling = Unsettled { hold_for, time_left }
default Settling = Unsettled {}

pub type Unsettled { until: MonotonicTime = MonotonicTime.distant_past() }

// Never shortens an earlier hold.
pub fn Unsettled.hold_for(edit self, duration: Duration) {
  @until = max(@until, Clock.monotonic() + duration)
}

pub fn Unsettled.time_left(self) -> Duration { max(@until - Clock.monotonic(), 0s) }

// Returns once every hold is over.
pub fn wait() {
  left = Settling.time_left()
  if left == 0s { return }
  Log.line("waiting {left} for the learning system, so that it's safe to run this again")
  _ = tasks.sleep(left)
}
