// Goes through a plan, and prints what happens for each student.
import ./plan { Entry }
import ./report { Outcome }

// Returns the number of students who need the teacher's attention.
pub fn run(entries: [Entry]) -> Int {
  var needing_attention = 0
  for entry in entries {
    outcome: Outcome = match entry.verdict {
      :unchanged => :unchanged
      :not_scored => :not_scored
      :no_submission => :no_submission
      :change(change) => :would_post(change)
    }

    Console.print(report.line(entry.student, outcome))
    if outcome.needs_attention() { needing_attention += 1 }
  }

  needing_attention
}
