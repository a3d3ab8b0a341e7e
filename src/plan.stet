// Decides what a run has to post for each student.
import ./clocks { ZoneName }
import ./coursework { Coursework, Submission }
import ./feedback
import ./history
import ./ids { StudentId }
import ./ledger { Ledger }
import ./marking { Mark }
import ./policy { Policy }
import ./rules
import ./scores { RawScore }
import ./snapshot { Snapshot }

pub data Entry { student: StudentId, verdict: Verdict }

pub type Verdict = change(Change) | skip(Skip)

// Why nothing is posted for a student.
pub type Skip = unchanged | not_scored | held(Hold)

// Why a student who has a raw score is held back, and needs the teacher's attention.
pub type Hold = no_submission | other_work(Mismatch) | early_extension(EarlyExtension)

// The times of the submission that the teacher scored, and of the one in the learning system.
pub data Mismatch { scored: Moment, latest: Moment }

// An extension that the student missed, and the assignment's deadline, which is later.
pub data EarlyExtension { extended_to: Moment, due_at: Moment }

pub data Change { previous_grade: F64?, mark: Mark, posts: Posts }

// `:grade_only` finishes for a run that stopped between the comment and the grade. `:comment_only`
// corrects a comment whose grade was never posted, and is no longer wanted, or a record of free
// days that's wrong or missing.
pub type Posts = comment_and_grade | grade_only | comment_only

// Returns an entry for each student who has a raw score, in their order, and then for each one who
// has submitted work that isn't scored yet.
pub fn make(seen: Snapshot) -> List<Entry> {
  claim every entry in result { is_right(entry, seen) }
  claim every student, _ in seen.scores {
    any entry in result { entry.student == student }
  }

  claim has_each_student_once(result)

  // An extension never costs a student anything.
  claim every entry in result {
    if entry.verdict is :change(change) {
      rules.is_no_lower_for_extensions(seen, entry.student, change.mark.score)
    }
  }

  scored = seen.scores.map((student, raw) => Entry {
    student,
    verdict: decide(seen.policy, seen.work, student, raw, seen.others),
  })

  prove every entry in scored {
    (entry.verdict is :skip(:held(:other_work(_)))) == rules.scored_other_work(seen, entry.student)
  }

  prove every entry in scored {
    entry.verdict is :skip(:held(:other_work(_)))
      or (entry.verdict is :skip(:held(:early_extension(_))))
        == rules.missed_early_extension(seen, entry.student)
  }

  prove every entry in scored { is_right(entry, seen) }

  waiting = seen.work.submissions.keys().filter(
    student => seen.work.submissions[student].submitted_at is not none
      and not seen.scores.has(student)
  )
  scored + waiting.map(student => Entry { student, verdict: :skip(:not_scored) })
}

pub spec fn has_each_student_once(entries: [Entry]) -> Bool {
  every later in 0..entries.size {
    every earlier in 0..later { entries[earlier].student != entries[later].student }
  }
}

// The verdict follows from this student's own score and submission.
pub spec fn is_right(entry: Entry, seen: Snapshot) -> Bool {
  if not seen.scores.has(entry.student) { return entry.verdict is :skip(:not_scored) }
  mark = rules.earned(seen, entry.student) else return entry.verdict is :skip(:held(:no_submission))
  if rules.scored_other_work(seen, entry.student) {
    return entry.verdict is :skip(:held(:other_work(_)))
  }

  if rules.missed_early_extension(seen, entry.student) {
    return entry.verdict is :skip(:held(:early_extension(_)))
  }

  if not rules.records_days_in_hand(mark, seen.others, entry.student) { return false }
  submission = seen.work.submissions[entry.student]
  is_graded = rules.holds_grade(submission, mark.score)
  match entry.verdict {
    :skip(:not_scored | :held(_)) => false
    :skip(:unchanged) => is_graded and not rules.needs_correction(seen.work, submission, mark)
    :change(change) => change.mark == mark and match change.posts {
      :comment_and_grade => not is_graded and not rules.was_told(seen.work, submission, mark)
      :grade_only => not is_graded
        and rules.was_told(seen.work, submission, mark)
        and rules.has_days_on_record(seen.work, submission, mark)
      :comment_only => is_graded and rules.needs_correction(seen.work, submission, mark)
    }
  }
}

fn decide(
  policy: Policy,
  work: Coursework,
  student: Str,
  raw: RawScore,
  others: Ledger? = none,
) -> Verdict {
  submission = work.submissions.get(student) else return :skip(:held(:no_submission))
  submitted_at = submission.submitted_at else return :skip(:held(:no_submission))
  if scored_time(work, submission, raw) is some(scored)
      and scored.seconds() != submitted_at.seconds() {
    return :skip(:held(:other_work(Mismatch { scored, latest: submitted_at })))
  }

  // An extension that's earlier than the deadline is probably out of date or mistyped. Work that
  // missed it could score less than with no extension at all, so it isn't marked.
  deadline = work.deadline_for(student)
  due_at = work.assignment.due_at
  if deadline.at < due_at and submitted_at - deadline.at > policy.grace() {
    return :skip(:held(:early_extension(EarlyExtension { extended_to: deadline.at, due_at })))
  }

  allowance = others.map(ledger => ledger.allowance(student))
  mark = marking.mark(policy, work.assignment, deadline, submitted_at, raw.points, allowance)
  posts = posts_for(work, submission, mark) else return :skip(:unchanged)
  :change(Change { previous_grade: submission.grade, mark, posts })
}

// Adding, changing or removing the time zone posts nothing for a student who'd be unchanged.
pub proof fn a_new_zone_is_not_news(
  policy: Policy,
  time_zone: ZoneName?,
  work: Coursework,
  student: Str,
  raw: RawScore,
  others: Ledger?,
) {
  claim (decide(policy, work, student, raw, others) is :skip(:unchanged))
    == (decide(Policy { ..policy, time_zone }, work, student, raw, others) is :skip(:unchanged))
}

// Returns the time of the submission that the raw score is for, if that's known.
fn scored_time(work: Coursework, submission: Submission, raw: RawScore) -> Moment? {
  raw.submitted_at else feedback.submission_time(try history.latest(work.submissions, submission))
}

fn posts_for(work: Coursework, submission: Submission, mark: Mark) -> Posts? {
  // A grade is posted just when it differs. It goes without a comment just when that very comment
  // is the last that the student was told, apart from the free days left.
  claim (result == :comment_and_grade or result == :grade_only)
    == not rules.holds_grade(submission, mark.score)
  claim (result == :grade_only)
    == (not rules.holds_grade(submission, mark.score) and rules.was_told(work, submission, mark))
  claim if result == :grade_only { rules.has_days_on_record(work, submission, mark) }

  // A comment goes alone just when the grade is right, and the student was last told another or
  // has other free days recorded.
  claim (result == :comment_only)
    == (rules.holds_grade(submission, mark.score)
      and rules.needs_correction(work, submission, mark))

  latest = history.latest(work.submissions, submission)
  if not submission.has_grade(mark.score) {
    was_told = latest is some(comment) and history.stands_for(comment, mark)
    return if was_told { :grade_only } else { :comment_and_grade }
  }

  if mark.record is some(record)
      and record.used != history.days_recorded(work.submissions, submission) {
    return :comment_only
  }

  if latest is some(comment) and not feedback.announces(comment, mark.score) {
    :comment_only
  } else {
    none
  }
}
