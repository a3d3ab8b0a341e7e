// The terms in which the claims say what a run may post. None of this is built, and it's kept apart
// from the code that it judges.
import json
import web
import ./coursework { Coursework, Submission, Submissions }
import ./feedback
import ./history
import ./ledger { Ledger, ListedAssignment }
import ./lms
import ./marking { Allowance, Mark }
import ./plan { Change }
import ./policy { Points }
import ./snapshot { Snapshot }

// ## What a run may post

// It's the grade that the student earned, they don't have it already, and its comment is the last
// that they were told. Any free days behind it are on record first.
pub spec fn may_post_grade(seen: Snapshot, student: Str, score: Points) -> Bool {
  earned(seen, student) is some(mark)
    and seen.work.submissions.get(student) is some(submission)
    and may_give(seen, student, mark)
    and score == mark.score
    and not holds_grade(submission, score)
    and (was_told(seen.work, submission, mark) or was_announced(student, mark))
    and (has_days_on_record(seen.work, submission, mark) or was_announced(student, mark))
}

// It's the comment for the grade that the student earned, and it's news.
pub spec fn may_post_comment(seen: Snapshot, student: Str, text: Str) -> Bool {
  earned(seen, student) is some(mark)
    and seen.work.submissions.get(student) is some(submission)
    and may_give(seen, student, mark)
    and text == mark.comment
    and if holds_grade(submission, mark.score) {
      needs_correction(seen.work, submission, mark)
    } else {
      not was_told(seen.work, submission, mark)
    }
}

// The student isn't held back, no extension has lowered the mark, and it records no free day that
// they don't have.
spec fn may_give(seen: Snapshot, student: Str, mark: Mark) -> Bool {
  not is_held_back(seen, student)
    and is_no_lower_for_extensions(seen, student, mark.score)
    and records_days_in_hand(mark, seen.others, student)
}

// The student's grade was already there or has been accepted, and no comment is left to say
// otherwise.
pub spec fn is_in_place(seen: Snapshot, student: Str) -> Bool {
  earned(seen, student) is some(mark)
    and seen.work.submissions.get(student) is some(submission)
    and if holds_grade(submission, mark.score) {
      not needs_correction(seen.work, submission, mark) or was_announced(student, mark)
    } else {
      was_graded(student, mark)
    }
}

// Each post that the change calls for has been accepted in this run.
pub spec fn was_carried_out(student: Str, change: Change) -> Bool {
  (change.posts is :grade_only or was_announced(student, change.mark))
    and (change.posts is :comment_only or was_graded(student, change.mark))
}

// The mark's comment has been accepted in this run.
spec fn was_announced(student: Str, mark: Mark) -> Bool {
  lms.Client.post_comment(_, student, mark.comment) returned :accepted
}

// The mark's grade has been accepted in this run.
spec fn was_graded(student: Str, mark: Mark) -> Bool {
  lms.Client.post_grade(_, student, mark.score) returned :accepted
}

// ## What a student has earned

// Returns the mark for this student's own raw score, submission time, deadline and free days, if
// they have both a score and a submission.
pub spec fn earned(seen: Snapshot, student: Str) -> Mark? {
  raw = try seen.scores.get(student)
  submission = try seen.work.submissions.get(student)
  submitted_at = try submission.submitted_at
  deadline = seen.work.deadline_for(student)
  allowance: Allowance? = if seen.others is some(ledger) { ledger.allowance(student) } else { none }
  marking.mark(seen.policy, seen.work.assignment, deadline, submitted_at, raw.points, allowance)
}

// With the same free days available, the student wouldn't have got more than `score` if nobody had
// any extension.
pub spec fn is_no_lower_for_extensions(seen: Snapshot, student: Str, score: Points) -> Bool {
  raw = seen.scores.get(student) else return false
  submitted_at = seen.work.submissions.get(student)?.submitted_at else return false
  free_days = match seen.others {
    some(ledger) => min(ledger.allowance(student).available, ledger.terms.per_assignment)
    none => 0
  }

  assignment = seen.work.assignment
  lateness = submitted_at - assignment.due_at
  score >= seen.policy.assess(raw.points, assignment.points_possible, lateness, free_days).score
}

// On a listed assignment, the comment ends with a record of the days used, and those never take the
// student's total over `per_student`. On any other, there's no record.
pub spec fn records_days_in_hand(mark: Mark, others: Ledger?, student: Str) -> Bool {
  ledger = others else return mark.record is none
  mark.record is some(record)
    and feedback.ends_with_record(mark.comment, record)
    and record.used <= ledger.terms.per_assignment
    and (record.used == 0 or record.used + days_in(ledger, student) <= ledger.terms.per_student)
}

// ## Who is held back

// The student has no submission for their raw score, or one that the teacher has to look at first.
pub spec fn is_held_back(seen: Snapshot, student: Str) -> Bool {
  seen.work.submissions.get(student)?.submitted_at is none
    or scored_other_work(seen, student)
    or missed_early_extension(seen, student)
}

// The student's raw score is known to be for work that's from another second than their submission.
pub spec fn scored_other_work(seen: Snapshot, student: Str) -> Bool {
  raw = seen.scores.get(student) else return false
  submission = seen.work.submissions.get(student) else return false
  latest = submission.submitted_at else return false
  if raw.submitted_at is some(scored) { return scored.seconds() != latest.seconds() }
  any at, comment in submission.comments {
    is_latest_feedback(seen.work.submissions, submission, at)
      and feedback.submission_time(comment.text) is some(told)
      and told.seconds() != latest.seconds()
  }
}

// The student has extensions, but each is earlier than the assignment's deadline, and their work
// came after its grace window.
pub spec fn missed_early_extension(seen: Snapshot, student: Str) -> Bool {
  submission = seen.work.submissions.get(student) else return false
  submitted_at = submission.submitted_at else return false
  any extension in seen.work.extensions { extension.student == student }
    and every extension in seen.work.extensions {
      if extension.student == student {
        extension.due_at < seen.work.assignment.due_at
          and submitted_at - extension.due_at > 1m * seen.policy.grace_minutes
      }
    }
}

// ## What the learning system already holds

pub spec fn holds_grade(submission: Submission, score: Points) -> Bool {
  submission.grade is some(grade) and grade == F64(score)
}

// The syncer's latest comment on this submission is this mark's, apart from the free days left.
pub spec fn was_told(work: Coursework, submission: Submission, mark: Mark) -> Bool {
  any at, comment in submission.comments {
    is_latest_feedback(work.submissions, submission, at) and history.stands_for(comment.text, mark)
  }
}

pub spec fn needs_correction(work: Coursework, submission: Submission, mark: Mark) -> Bool {
  was_misled(work, submission, mark.score) or not has_days_on_record(work, submission, mark)
}

// On a listed assignment, the free days that the mark uses are those that the submission records.
pub spec fn has_days_on_record(work: Coursework, submission: Submission, mark: Mark) -> Bool {
  record = mark.record else return true
  record.used == days_recorded(work.submissions, submission)
}

// The syncer's latest comment on this submission announces some other score.
spec fn was_misled(work: Coursework, submission: Submission, score: Points) -> Bool {
  any at, comment in submission.comments {
    is_latest_feedback(work.submissions, submission, at)
      and not feedback.announces(comment.text, score)
  }
}

// The "used here" of the syncer's latest comment, or 0 if there's no such comment or sentence.
pub spec fn days_recorded(class: Submissions, submission: Submission) -> Int {
  positions = range_list(0, submission.comments.size)
  at = positions.first_where(at => is_latest_feedback(class, submission, at)) else return 0
  record = feedback.day_record(submission.comments[at].text) else return 0
  record.used
}

pub spec fn days_on(assignment: ListedAssignment, student: Str) -> Int {
  submission = assignment.submissions.get(student) else return 0
  days_recorded(assignment.submissions, submission)
}

pub spec fn days_in(ledger: Ledger, student: Str) -> Int {
  ledger.assignments.sum(assignment => days_on(assignment, student))
}

spec fn is_latest_feedback(class: Submissions, submission: Submission, at: Int) -> Bool {
  is_feedback(class, submission, at) and every later in at + 1..submission.comments.size {
    not is_feedback(class, submission, later)
  }
}

// What any student in the class wrote never counts, however it's worded.
spec fn is_feedback(class: Submissions, submission: Submission, at: Int) -> Bool {
  submission.comments.get(at) is some(comment)
    and comment.author != submission.student
    and not class.has(comment.author)
    and is_in_syncers_words(comment.text)
}

// The words are spelled out here, so that the code can't accept others without breaking a claim.
pub spec fn is_in_syncers_words(text: Str) -> Bool {
  opaque
  text.starts_with("Grade after the late policy: ") and text.contains("You submitted on")
}

// ## What a reply means

pub spec fn is_2xx(sent: web.SendResult) -> Bool { sent.status() is some(200..=299) }

// The reply to a post is a 2xx, and its whole body is empty or is JSON.
pub spec fn accepts(sent: web.SendResult) -> Bool {
  any_json = json.Options { allow_duplicates: true, keep_deeper_raw: true }
  is_2xx(sent)
    and sent is :response(response)
    and not response.truncated
    and (response.body.is_empty() or json.parse_with(response.body, any_json) succeeds)
}

// The reply accepts a post, and doesn't say that it's only been queued.
pub spec fn shows_saved(sent: web.SendResult) -> Bool { accepts(sent) and sent.status() != 202 }
