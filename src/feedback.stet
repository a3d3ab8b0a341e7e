// Marks one submission, and words the comment that explains its score to the student.
import time
import ./clocks { Reading, ZoneName }
import ./coursework { Coursework, Deadline, Submission, Submissions }
import ./policy { Assessment, Count, Hundredths, Points, Policy, waiting_never_pays }
import ./rules

// Later runs find the syncer's comments by these words, so changing them makes it post again.
const opening = "Grade after the late policy: "

// They look for these words too, and read back the time that follows, to know which submission was
// scored.
const timing_opening = "You submitted on"

// A time that the clocks showed twice is read back as the first, unless the comment says this.
const repeat_note = "You submitted after the clocks went back."

// Only the student reads this one, to check their lateness.
const deadline_repeat_note = "The deadline was after the clocks went back."

const zone_name_chars =
  ascii_set_where(c => c is 'A'..='Z' | 'a'..='z' | '0'..='9' | '/' | '_' | '+' | '-')

// The sentence that begins with these words is the only record of the free days that were used.
const record_opening = "Free late days: "

// A score, with the student's own deadline and the comment that explains it. On an assignment that
// has free late days, the comment ends with `record`.
pub data Mark { score: Points, deadline: Moment, comment: Text, record: DayRecord? = none }

pub data DayRecord { used: Count, left: Count }

// A student's free late days for one assignment. `available` is what the others have left them.
pub data Allowance { available: Count, per_assignment: Count }

pub fn mark(
  policy: Policy,
  work: Coursework,
  student: Str,
  submitted_at: Moment,
  raw: Points,
  allowance: Allowance? = none,
) -> Mark {
  // The score and the record come from one assessment.
  spec points = work.assignment.points_possible
  spec usable = if allowance is some(days) { min(days.available, days.per_assignment) } else { 0 }
  spec lateness = submitted_at - work.deadline_for(student).at
  spec assessed = policy.assess(raw, points, lateness, usable)

  claim result.score == assessed.score and result.deadline == work.deadline_for(student).at
  claim if allowance is some(days) {
    result.record is some(record)
      and record.used == assessed.free_days()
      and record.left == days.available - record.used
      and ends_with_record(result.comment, record)
  } else {
    result.record is none
  }

  // A student who meets any extension that they were given loses nothing.
  claim every extension in work.extensions {
    if extension.student == student and submitted_at <= extension.due_at { result.score == raw }
  }

  // Only a missed extension that's earlier than the assignment's deadline can lower the score.
  spec unextended = submitted_at - work.assignment.due_at
  claim result.score >= policy.assess(raw, points, unextended, usable).score
      or (result.deadline < work.assignment.due_at and lateness > policy.grace()) by {
    if lateness <= unextended {
      waiting_never_pays(policy, raw, points, lateness, unextended, usable)
    }
  }

  // The comment gives this very score, in words that a later run will know.
  claim announces(result.comment, result.score) and is_from_syncer(result.comment)

  // It gives this submission's time and this student's deadline, by the clocks of the policy's
  // zone.
  claim result.comment.contains(describe_time(clocks.read(submitted_at, policy.time_zone)))
  claim result.comment.contains(
    describe_time(clocks.read(work.deadline_for(student).at, policy.time_zone))
  )

  deadline = work.deadline_for(student)
  possible = work.assignment.points_possible
  max_free_days = allowance.map(days => min(days.available, days.per_assignment)) else 0
  assessment = policy.assess(raw, possible, submitted_at - deadline.at, max_free_days)
  sentences = [
    "{announcement(assessment.score)}{number(possible)}.",
    describe_timing(submitted_at, deadline, policy.time_zone),
    describe_penalty(policy, raw, assessment, has_free_days: allowance is not none),
  ]
  plain = Mark { score: assessment.score, deadline: deadline.at, comment: sentences.join(" ") }
  days = allowance else return plain

  used = assessment.free_days()
  record = DayRecord { used, left: days.available - used }
  Mark { ..plain, comment: "{plain.comment} {describe_record(record)}", record }
}

// No student's score or free days would be different in another time zone, or in none.
pub proof fn the_zone_only_changes_words(
  policy: Policy,
  time_zone: ZoneName?,
  work: Coursework,
  student: Str,
  submitted_at: Moment,
  raw: Points,
  allowance: Allowance?,
) {
  spec here = mark(policy, work, student, submitted_at, raw, allowance)
  spec there = mark(Policy { ..policy, time_zone }, work, student, submitted_at, raw, allowance)
  claim here.score == there.score and here.record == there.record
}

// Returns true if `told` is this mark's comment, or only differs from it in the free days left.
pub fn Mark.was_given_in(self, told: Str) -> Bool {
  claim if @record is none { result == (told == @comment) }
  claim if result and @record is some(record) {
    day_record(told) is some(earlier)
      and earlier.used == record.used
      and ends_with_record(told, earlier)
      and told.trim_suffix(describe_record(earlier))
        == @comment.trim_suffix(describe_record(record))
  }

  record = @record else return told == @comment
  earlier = day_record(told) else return false
  explanation = told.strip_suffix(describe_record(earlier)) else return false
  earlier.used == record.used and @comment.strip_suffix(describe_record(record)) == explanation
}

// Returns the syncer's latest comment. A student or a classmate who quotes it doesn't count.
pub fn latest(class: Submissions, submission: Submission) -> Str? {
  comment = try submission.comments.last_where(comment => {
    is_by_student = comment.author == submission.student or class.has(comment.author)
    not is_by_student and is_from_syncer(comment.text)
  })

  comment.text
}

// Returns true if the comment is worded as the syncer's are. The opening isn't enough, since people
// quote it to ask about a grade.
pub fn is_from_syncer(comment: Str) -> Bool {
  claim result == rules.is_in_syncers_words(comment)

  comment.starts_with(opening) and comment.contains(timing_opening)
}

// Returns true if the comment tells the student that their grade is `score`.
pub fn announces(comment: Str, score: Points) -> Bool { comment.starts_with(announcement(score)) }

pub spec fn ends_with_record(comment: Str, record: DayRecord) -> Bool {
  comment.ends_with(describe_record(record))
}

// Returns the submission time that one of the syncer's comments gives, to the millisecond. It
// goes by the zone that the comment names, since the policy's may have changed.
pub fn submission_time(comment: Str) -> Moment? {
  (_, some(timing)) = comment.cut_text("{timing_opening} ") else return none
  (date, some(clock_and_zone)) = timing.cut_text(" at ") else return none
  (clock, some(rest)) = clock_and_zone.cut(' ') else return none
  shown = try time.parse("{date}T{clock}Z")
  reading = Reading {
    date: time.date(shown),
    time: time.time_of_day(shown),
    zone_name: rest[..rest.bytes.skip(0, zone_name_chars)],
    is_repeat: rest.contains(repeat_note),
  }

  reading.moment()
}

// Returns the free late days that one of the syncer's comments records, if it has that sentence.
pub fn day_record(comment: Str) -> DayRecord? {
  [_, .., sentence] = comment.split_text(record_opening) else return none
  (used, some(rest)) = sentence.cut_text(" used here, ") else return none
  (left, some(_)) = rest.cut_text(" left.") else return none
  DayRecord { used: try used.parse_digits(10), left: try left.parse_digits(10) }
}

// Returns the free days that the syncer's latest comment says were used, or 0 if none does.
pub fn days_recorded(class: Submissions, submission: Submission) -> Count {
  claim result == rules.days_recorded(class, submission)

  comment = latest(class, submission) else return 0
  day_record(comment)?.used else 0
}

pub fn number(value: Hundredths) -> Text { value.text().without_trailing_zeros() }

fn announcement(score: Points) -> Text { "{opening}{number(score)} out of " }

fn describe_timing(submitted_at: Moment, deadline: Deadline, time_zone: ZoneName?) -> Text {
  submitted = clocks.read(submitted_at, time_zone)
  due = clocks.read(deadline.at, time_zone)
  name = if deadline.is_extended { "your extended deadline" } else { "the deadline" }
  var notes = ""
  if submitted.is_repeat { notes.add(" {repeat_note}") }
  if due.is_repeat { notes.add(" {deadline_repeat_note}") }
  "{timing_opening} {describe_time(submitted)}, and {name} was {describe_time(due)}.{notes}"
}

fn describe_time(reading: Reading) -> Text {
  "{reading.date} at {reading.time} {reading.zone_name}"
}

fn describe_record(record: DayRecord) -> Text {
  "{record_opening}{record.used} used here, {record.left} left."
}

fn describe_penalty(
  policy: Policy,
  raw: Points,
  assessment: Assessment,
  has_free_days: Bool,
) -> Text {
  match assessment.standing {
    :on_time => "That's on time, so nothing was deducted."
    :within_grace => {
      window = policy.grace_minutes.with_noun("minute")
      "That's within the grace window of {window}, so nothing was deducted."
    }
    :late(penalty) => {
      charged = penalty.days - penalty.free_days
      split = if has_free_days { ": {penalty.free_days} free and {charged} charged" } else { "" }
      days = "{penalty.days.with_noun("late day")}{split}"
      if charged == 0 { return "That counts as {days}, so nothing was deducted." }

      rate = "{number(policy.percent_per_day)}% of the possible points a day"
      cap = if penalty.is_capped { ", capped at {number(penalty.percent)}%" } else { "" }
      loss = "your raw score of {number(raw)} was lowered by {number(raw - assessment.score)}"
      "That counts as {days}, at {rate}{cap}, so {loss}."
    }
    :past_cutoff => {
      cutoff = "{policy.cutoff_days.with_noun("day")} after the deadline"
      "That's past the final cutoff, {cutoff}, so your raw score of {number(raw)} became 0."
    }
  }
}
