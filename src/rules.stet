// The terms in which the claims say what a run may post. None of this is built, and it's kept apart
// from the code that it judges.
import json
import web
import ./coursework { Coursework, Submission, Submissions }
import ./feedback
import ./history
import ./ledger { Ledger, ListedAssignment }
import ./marking { Mark }
import ./policy { Points, Policy }
import ./scores { RawScores }

// Returns the mark for this student's own raw score, submission time, deadline and free days, if
// they have both a score and a submission.
pub spec fn earned(
  policy: Policy,
  work: Coursework,
  scores: RawScores,
  others: Ledger?,
  student: Str,
) -> Mark? {
  raw = try scores.get(student)
  submission = try work.submissions.get(student)
  submitted_at = try submission.submitted_at
  deadline = work.deadline_for(student)
  match others {
    some(ledger) => marking.mark(
      policy,
      work.assignment,
      deadline,
      submitted_at,
      raw.points,
      ledger.allowance(student),
    )
    none => marking.mark(policy, work.assignment, deadline, submitted_at, raw.points)
  }
}

// With the same free days available, the student wouldn't have got more than `score` if nobody had
// any extension.
pub spec fn is_no_lower_for_extensions(
  policy: Policy,
  work: Coursework,
  scores: RawScores,
  others: Ledger?,
  student: Str,
  score: Points,
) -> Bool {
  raw = scores.get(student) else return false
  submitted_at = work.submissions.get(student)?.submitted_at else return false
  free_days = match others {
    some(ledger) => min(ledger.allowance(student).available, ledger.terms.per_assignment)
    none => 0
  }

  lateness = submitted_at - work.assignment.due_at
  score >= policy.assess(raw.points, work.assignment.points_possible, lateness, free_days).score
}

// On a listed assignment, the comment ends with a record of the days used, and those never take the
// student's total over `per_student`. On any other, there's no record.
pub spec fn records_days_in_hand(mark: Mark, others: Ledger?, student: Str) -> Bool {
  ledger = others else return mark.record is none
  mark.record is some(record)
    and feedback.ends_with_record(mark.comment, record)
    and record.used <= ledger.terms.per_assignment
    and (record.used == 0 or record.used + days_in(ledger, student) <= ledger.terms.per_student)
}

// The student has no submission for their raw score, or one that the teacher has to look at first.
pub spec fn is_held_back(
  policy: Policy,
  work: Coursework,
  scores: RawScores,
  student: Str,
) -> Bool {
  work.submissions.get(student)?.submitted_at is none
    or scored_other_work(work, scores, student)
    or missed_early_extension(policy, work, student)
}

// The student's raw score is known to be for work that's from another second than their submission.
pub spec fn scored_other_work(work: Coursework, scores: RawScores, student: Str) -> Bool {
  raw = scores.get(student) else return false
  submission = work.submissions.get(student) else return false
  latest = submission.submitted_at else return false
  if raw.submitted_at is some(scored) { return scored.seconds() != latest.seconds() }
  any at, comment in submission.comments {
    is_latest_feedback(work.submissions, submission, at)
      and feedback.submission_time(comment.text) is some(told)
      and told.seconds() != latest.seconds()
  }
}

// The student has extensions, but each is earlier than the assignment's deadline, and their work
// came after its grace window.
pub spec fn missed_early_extension(policy: Policy, work: Coursework, student: Str) -> Bool {
  submission = work.submissions.get(student) else return false
  submitted_at = submission.submitted_at else return false
  any extension in work.extensions { extension.student == student }
    and every extension in work.extensions {
      if extension.student == student {
        extension.due_at < work.assignment.due_at
          and submitted_at - extension.due_at > 1m * policy.grace_minutes
      }
    }
}

pub spec fn holds_grade(submission: Submission, score: Points) -> Bool {
  submission.grade is some(grade) and grade == F64(score)
}

// The syncer's latest comment on this submission is this mark's, apart from the free days left.
pub spec fn was_told(work: Coursework, submission: Submission, mark: Mark) -> Bool {
  any at, comment in submission.comments {
    is_latest_feedback(work.submissions, submission, at) and history.stands_for(comment.text, mark)
  }
}

pub spec fn needs_correction(work: Coursework, submission: Submission, mark: Mark) -> Bool {
  was_misled(work, submission, mark.score)
    or (mark.record is some(record) and record.used != days_recorded(work.submissions, submission))
}

// The syncer's latest comment on this submission announces some other score.
spec fn was_misled(work: Coursework, submission: Submission, score: Points) -> Bool {
  any at, comment in submission.comments {
    is_latest_feedback(work.submissions, submission, at)
      and not feedback.announces(comment.text, score)
  }
}

// The "used here" of the syncer's latest comment, or 0 if there's no such comment or sentence.
pub spec fn days_recorded(class: Submissions, submission: Submission) -> Int {
  positions = range_list(0, submission.comments.size)
  at = positions.first_where(at => is_latest_feedback(class, submission, at)) else return 0
  record = feedback.day_record(submission.comments[at].text) else return 0
  record.used
}

pub spec fn days_on(assignment: ListedAssignment, student: Str) -> Int {
  submission = assignment.submissions.get(student) else return 0
  days_recorded(assignment.submissions, submission)
}

pub spec fn days_in(ledger: Ledger, student: Str) -> Int {
  ledger.assignments.sum(assignment => days_on(assignment, student))
}

spec fn is_latest_feedback(class: Submissions, submission: Submission, at: Int) -> Bool {
  is_feedback(class, submission, at) and every later in at + 1..submission.comments.size {
    not is_feedback(class, submission, later)
  }
}

// What any student in the class wrote never counts, however it's worded.
spec fn is_feedback(class: Submissions, submission: Submission, at: Int) -> Bool {
  submission.comments.get(at) is some(comment)
    and comment.author != submission.student
    and not class.has(comment.author)
    and is_in_syncers_words(comment.text)
}

// The words are spelled out here, so that the code can't accept others without breaking a claim.
pub spec fn is_in_syncers_words(text: Str) -> Bool {
  opaque
  text.starts_with("Grade after the late policy: ") and text.contains("You submitted on")
}

pub spec fn is_2xx(sent: web.SendResult) -> Bool { sent.status() is some(200..=299) }

// The reply to a post is a 2xx, and its whole body is empty or is JSON.
pub spec fn accepts(sent: web.SendResult) -> Bool {
  any_json = json.Options { allow_duplicates: true, keep_deeper_raw: true }
  is_2xx(sent)
    and sent is :response(response)
    and not response.truncated
    and (response.body.is_empty() or json.parse_with(response.body, any_json) succeeds)
}

// The reply accepts a post, and doesn't say that it's only been queued.
pub spec fn shows_saved(sent: web.SendResult) -> Bool { accepts(sent) and sent.status() != 202 }
