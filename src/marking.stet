// Marks one submission: its score, the free days that it uses and the comment that explains both.
import ./clocks { ZoneName }
import ./coursework { Assignment, Coursework, Deadline }
import ./feedback { DayRecord }
import ./policy { Count, Points, Policy, waiting_never_pays }

// A score, with the comment that explains it. On an assignment that has free late days, the comment
// ends with `record`.
pub data Mark { score: Points, comment: Text, record: DayRecord? = none }

// A student's free late days for one assignment. `available` is what the others have left them.
pub data Allowance { available: Count, per_assignment: Count }

// `deadline` is the student's own.
pub fn mark(
  policy: Policy,
  assignment: Assignment,
  deadline: Deadline,
  submitted_at: Moment,
  raw: Points,
  allowance: Allowance? = none,
) -> Mark {
  // The score and the record come from one assessment.
  spec points = assignment.points_possible
  spec usable = if allowance is some(days) { min(days.available, days.per_assignment) } else { 0 }
  spec lateness = submitted_at - deadline.at
  spec assessed = policy.assess(raw, points, lateness, usable)

  claim result.score == assessed.score
  claim if allowance is some(days) {
    result.record is some(record)
      and record.used == assessed.free_days()
      and record.left == days.available - record.used
      and feedback.ends_with_record(result.comment, record)
  } else {
    result.record is none
  }

  // Only a missed extension that's earlier than the assignment's deadline can lower the score.
  spec unextended = submitted_at - assignment.due_at
  claim result.score >= policy.assess(raw, points, unextended, usable).score
      or (deadline.at < assignment.due_at and lateness > policy.grace()) by {
    if lateness <= unextended {
      waiting_never_pays(policy, raw, points, lateness, unextended, usable)
    }
  }

  // The comment gives this very score, in words that a later run will know.
  claim feedback.announces(result.comment, result.score) and feedback.is_from_syncer(result.comment)

  // It gives this submission's time and this student's deadline, by the clocks of the policy's
  // zone.
  claim result.comment.contains(feedback.describe_time(clocks.read(submitted_at, policy.time_zone)))
  claim result.comment.contains(feedback.describe_time(clocks.read(deadline.at, policy.time_zone)))

  possible = assignment.points_possible
  max_free_days = allowance.map(days => min(days.available, days.per_assignment)) else 0
  assessment = policy.assess(raw, possible, submitted_at - deadline.at, max_free_days)
  sentences = [
    feedback.describe_grade(assessment.score, possible),
    feedback.describe_timing(submitted_at, deadline, policy.time_zone),
    feedback.describe_penalty(policy, raw, assessment, has_free_days: allowance is not none),
  ]
  plain = Mark { score: assessment.score, comment: sentences.join(" ") }
  days = allowance else return plain

  used = assessment.free_days()
  record = DayRecord { used, left: days.available - used }
  Mark { ..plain, comment: "{plain.comment} {feedback.describe_record(record)}", record }
}

// A student who meets any extension that they were given loses nothing.
pub proof fn a_met_extension_costs_nothing(
  policy: Policy,
  work: Coursework,
  student: Str,
  submitted_at: Moment,
  raw: Points,
  allowance: Allowance?,
) {
  spec given =
    mark(policy, work.assignment, work.deadline_for(student), submitted_at, raw, allowance)
  claim every extension in work.extensions {
    if extension.student == student and submitted_at <= extension.due_at { given.score == raw }
  }
}

// No student's score or free days would be different in another time zone, or in none.
pub proof fn the_zone_only_changes_words(
  policy: Policy,
  time_zone: ZoneName?,
  assignment: Assignment,
  deadline: Deadline,
  submitted_at: Moment,
  raw: Points,
  allowance: Allowance?,
) {
  spec here = mark(policy, assignment, deadline, submitted_at, raw, allowance)
  spec there =
    mark(Policy { ..policy, time_zone }, assignment, deadline, submitted_at, raw, allowance)
  claim here.score == there.score and here.record == there.record
}
