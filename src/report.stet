// What happened for each student, in the words that the teacher sees.
import printf
import time
import ./feedback
import ./gradebook { NotPosted }
import ./ledger { Ledger }
import ./plan { Change, Hold, Skip }
import ./replies { Problem }

pub type Outcome =
  | skipped(Skip)
  | would_post(Change)
  | posted(Change)
  | failed(NotPosted)
  | not_tried

pub table Outcome.needs_attention(self) -> Bool {
  :skipped(:unchanged) or :skipped(:not_scored) or :would_post(_) or :posted(_) => false
  :skipped(:held(_)) or :failed(_) or :not_tried                                => true
}

// The student's id comes from outside, so it's made safe to show in a terminal.
pub fn line(student: Str, outcome: Outcome) -> Text {
  "{printf.replace_control_chars(student)}: {describe(outcome)}"
}

// Returns a line for each student, with the free late days that are recorded for them.
pub fn balances(ledger: Ledger) -> Text {
  var lines = ""
  for student in ledger.students() {
    uses = ledger.assignments.filter_map(assignment => {
      days = assignment.days_recorded(student)
      if days > 0 { some("{assignment.id} {days}") } else { none }
    })

    details = if uses.is_empty() { "" } else { " ({uses.join(", ")})" }
    balance = "{student}: {ledger.days_left(student)} left{details}"
    lines.add("{printf.replace_control_chars(balance)}\n")
  }

  lines
}

fn describe(outcome: Outcome) -> Text {
  match outcome {
    :skipped(:unchanged) => "unchanged"
    :skipped(:not_scored) => "skipped, since there's no raw score yet"
    :skipped(:held(hold)) => "NOT POSTED: {describe_hold(hold)}"
    :would_post(change) if change.posts is :grade_only => "would post {describe_change(change)}"
    :would_post(change) => "would post {describe_change(change)}\n  {change.mark.comment}"
    :posted(change) => "posted {describe_change(change)}"
    :not_tried => "NOT POSTED: not tried, since the learning system kept failing"
    :failed(:comment(problem)) => "NOT POSTED: the comment {describe_problem(problem)}"
    :failed(:grade(problem)) => "COMMENT ONLY: the grade {describe_problem(problem)}"
  }
}

fn describe_hold(hold: Hold) -> Text {
  match hold {
    :no_submission => "there's a raw score, but no submission"
    :other_work(times) => {
      scored = "scored the submission of {describe_time(times.scored)}"
      "{scored}, but the latest is of {describe_time(times.latest)}"
    }
    :early_extension(times) => {
      extension = "the extension to {describe_time(times.extended_to)}"
      "{extension} is earlier than the deadline of {describe_time(times.due_at)}"
    }
  }
}

// The teacher can paste this into the scores file.
fn describe_time(moment: Moment) -> Text { time.Timestamp.of(moment).format_fixed(0) }

fn describe_problem(problem: Problem) -> Text {
  verdict = if problem.is_in_doubt { "wasn't confirmed" } else { "wasn't accepted" }
  "{verdict} ({printf.replace_control_chars(problem.reason)})"
}

fn describe_change(change: Change) -> Text {
  score = feedback.number(change.mark.score)
  grade = if change.previous_grade is some(previous) { "{score} (was {previous})" } else { score }
  match change.posts {
    :comment_and_grade => "a comment and the grade {grade}"
    :grade_only => "the grade {grade}, whose comment was accepted earlier"
    :comment_only => "a corrected comment for the unchanged grade {score}"
  }
}
