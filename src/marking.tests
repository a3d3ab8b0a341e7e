import ./coursework { Extension }
import ./samples { due, essay, usual_policy }

// Marks the student's work against their own deadline.
pub fn mark_student(
  policy: Policy,
  work: Coursework,
  student: Str,
  submitted_at: Moment,
  raw: Points,
  allowance: Allowance? = none,
) -> Mark {
  mark(policy, work.assignment, work.deadline_for(student), submitted_at, raw, allowance)
}

pub fn mark_with(available: Count, lateness: Duration, raw: Points = 90) -> Mark {
  allowance = Allowance { available, per_assignment: 2 }
  mark_student(usual_policy, essay([]), "ann", due + lateness, raw, allowance)
}

test "an extension moves the grace window, the late days and the cutoff" {
  extended = due + 240h
  work = essay([], [Extension { student: "ann", due_at: extended }])
  expect mark_student(usual_policy, work, "ann", extended + 15m, 90).score == 90
  expect mark_student(usual_policy, work, "bo", extended + 15m, 90).score == 0

  late = mark_student(usual_policy, work, "ann", extended + 1h, 90)
  expect late.score == 80
  expect late.comment.contains("your extended deadline was 2027-02-11 at 17:00:00 UTC")
}
