import ./coursework { Extension }
import ./samples { due, essay, usual_policy }

pub fn mark_with(available: Count, lateness: Duration, raw: Points = 90) -> Mark {
  allowance = Allowance { available, per_assignment: 2 }
  mark(usual_policy, essay([]), "ann", due + lateness, raw, allowance)
}

test "an extension moves the grace window, the late days and the cutoff" {
  extended = due + 240h
  work = essay([], [Extension { student: "ann", due_at: extended }])
  expect mark(usual_policy, work, "ann", extended + 15m, 90).score == 90
  expect mark(usual_policy, work, "bo", extended + 15m, 90).score == 0

  late = mark(usual_policy, work, "ann", extended + 1h, 90)
  expect late.score == 80
  expect late.comment.contains("your extended deadline was 2027-02-11 at 17:00:00 UTC")
}
