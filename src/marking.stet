// Marks one submission: its score, the free days that it uses and the comment that explains both.
import ./clocks { ZoneName }
import ./coursework { Coursework }
import ./feedback { DayRecord }
import ./policy { Count, Points, Policy, waiting_never_pays }

// A score, with the student's own deadline and the comment that explains it. On an assignment that
// has free late days, the comment ends with `record`.
pub data Mark { score: Points, deadline: Moment, comment: Text, record: DayRecord? = none }

// A student's free late days for one assignment. `available` is what the others have left them.
pub data Allowance { available: Count, per_assignment: Count }

pub fn mark(
  policy: Policy,
  work: Coursework,
  student: Str,
  submitted_at: Moment,
  raw: Points,
  allowance: Allowance? = none,
) -> Mark {
  // The score and the record come from one assessment.
  spec points = work.assignment.points_possible
  spec usable = if allowance is some(days) { min(days.available, days.per_assignment) } else { 0 }
  spec lateness = submitted_at - work.deadline_for(student).at
  spec assessed = policy.assess(raw, points, lateness, usable)

  claim result.score == assessed.score and result.deadline == work.deadline_for(student).at
  claim if allowance is some(days) {
    result.record is some(record)
      and record.used == assessed.free_days()
      and record.left == days.available - record.used
      and feedback.ends_with_record(result.comment, record)
  } else {
    result.record is none
  }

  // A student who meets any extension that they were given loses nothing.
  claim every extension in work.extensions {
    if extension.student == student and submitted_at <= extension.due_at { result.score == raw }
  }

  // Only a missed extension that's earlier than the assignment's deadline can lower the score.
  spec unextended = submitted_at - work.assignment.due_at
  claim result.score >= policy.assess(raw, points, unextended, usable).score
      or (result.deadline < work.assignment.due_at and lateness > policy.grace()) by {
    if lateness <= unextended {
      waiting_never_pays(policy, raw, points, lateness, unextended, usable)
    }
  }

  // The comment gives this very score, in words that a later run will know.
  claim feedback.announces(result.comment, result.score) and feedback.is_from_syncer(result.comment)

  // It gives this submission's time and this student's deadline, by the clocks of the policy's
  // zone.
  claim result.comment.contains(feedback.describe_time(clocks.read(submitted_at, policy.time_zone)))
  claim result.comment.contains(
    feedback.describe_time(clocks.read(work.deadline_for(student).at, policy.time_zone))
  )

  deadline = work.deadline_for(student)
  possible = work.assignment.points_possible
  max_free_days = allowance.map(days => min(days.available, days.per_assignment)) else 0
  assessment = policy.assess(raw, possible, submitted_at - deadline.at, max_free_days)
  sentences = [
    feedback.describe_grade(assessment.score, possible),
    feedback.describe_timing(submitted_at, deadline, policy.time_zone),
    feedback.describe_penalty(policy, raw, assessment, has_free_days: allowance is not none),
  ]
  plain = Mark { score: assessment.score, deadline: deadline.at, comment: sentences.join(" ") }
  days = allowance else return plain

  used = assessment.free_days()
  record = DayRecord { used, left: days.available - used }
  Mark { ..plain, comment: "{plain.comment} {feedback.describe_record(record)}", record }
}

// No student's score or free days would be different in another time zone, or in none.
pub proof fn the_zone_only_changes_words(
  policy: Policy,
  time_zone: ZoneName?,
  work: Coursework,
  student: Str,
  submitted_at: Moment,
  raw: Points,
  allowance: Allowance?,
) {
  spec here = mark(policy, work, student, submitted_at, raw, allowance)
  spec there = mark(Policy { ..policy, time_zone }, work, student, submitted_at, raw, allowance)
  claim here.score == there.score and here.record == there.record
}
