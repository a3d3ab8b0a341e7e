// What the two plain models have in common. Like them, it shares no code with the syncer or with
// its claims.
//
// Each model has its own `Lateness`, `Event` and `Ending`, with just the cases that it needs, so
// that generated rounds often overlap. Its `Paper` is what it expects one submission to hold.
import time
import /src/coursework { Comment }
import /src/whole_runs/helpers/running { Place }

pub table Raw | points: Int {
  zero        | 0
  fair        | 80
  good        | 90
}

// Someone who isn't a student writes these, in some of the syncer's words. None changes anything.
pub table Remark | text: Str {
  question       | "Grade after the late policy: why is this 90?"
  grade          | "Grade after the late policy: 80 out of 100. Why?"
  days           | "Grade after the late policy: 90 out of 100. Free late days: 0 used here, 3 left."
  time           | "You submitted on 2027-01-01 at 00:00:00 UTC, didn't you?"
  quote          | "> Grade after the late policy: 0 out of 100. You submitted on time."
}

pub fn Remark.comment(self) -> Comment { Comment { author: "observer", text: @text } }

// All that a comment tells the student. The work came `minutes` after the class's first deadline,
// and the student's own deadline is `extra_days` after that one.
pub data Facts {
  raw: Int = 90,
  minutes: Int = 16,
  extra_days: Int = 0,
  is_extended: Bool = false,
  place: Place = :nowhere,
}

pub fn Facts.score(self) -> Int {
  late = @minutes - @extra_days * 1440
  if late <= 15 { return @raw }
  if late > 7 * 1440 { return 0 }
  max(@raw - min(10 * late.ceil_div(1440), 25), 0)
}

// The class's deadline is now `class_days` after its first.
pub fn Facts.missed_early_extension(self, class_days: Int) -> Bool {
  @is_extended and @extra_days < class_days and @minutes - @extra_days * 1440 > 15
}

pub fn Facts.expect_times_in(self, comment: Comment, due_at: Moment) {
  shown = [due_at + 1m * @minutes, due_at + 24h * @extra_days].map(at => {
    clock = time.Timestamp.of(at + 1h * @place.hours).format_fixed(0)
    "{clock[..10]} at {clock[11..19]} {@place.zone}"
  })

  expect comment.text.contains(" on {shown[0]}, and ") and comment.text.contains(" was {shown[1]}.")
}
