// Carries out a plan, and prints what happens for each student.
import ./gradebook { Gradebook }
import ./plan { Change, Entry }
import ./report { Outcome }

// After this many students in a row, it's kinder to leave a failing learning system alone.
const max_outages_in_a_row = 3

// Returns the number of students who need the teacher's attention.
pub fn run(entries: [Entry], is_dry_run: Bool) -> Int {
  claim if is_dry_run {
    Gradebook.post_comment never called and Gradebook.post_grade never called
  }

  var needing_attention = 0, outages_in_a_row = 0
  for entry in entries {
    outcome: Outcome = match entry.verdict {
      :unchanged => :unchanged
      :not_scored => :not_scored
      :no_submission => :no_submission
      :change(change) if is_dry_run => :would_post(change)
      :change(_) if outages_in_a_row == max_outages_in_a_row => :not_tried
      :change(change) => {
        posted = post(entry.student, change)
        outages_in_a_row = if posted.is_outage() { outages_in_a_row + 1 } else { 0 }
        posted
      }
    }

    Console.print(report.line(entry.student, outcome))
    if outcome.needs_attention() { needing_attention += 1 }
  }

  needing_attention
}

fn post(student: Str, change: Change) -> Outcome {
  gradebook.publish(student, change) catch failure { return :failed(failure) }
  :posted(change)
}
