// The words of the comment that explains a score to the student. Later runs read its grade, its
// submission time and its free days back, so each of those has its writer and its reader together.
// Old comments keep the old words, so a change to those that are read back loses their record.
import time
import ./clocks { Reading, ZoneName }
import ./coursework { Deadline }
import ./policy { Assessment, Count, Hundredths, Points, Policy }
import ./rules

// Returns true if the comment is worded as the syncer's are. The opening isn't enough, since people
// quote it to ask about a grade.
pub fn is_from_syncer(comment: Str) -> Bool {
  claim result == rules.is_in_syncers_words(comment)

  comment.starts_with(opening) and comment.contains(timing_opening)
}

pub fn number(value: Hundredths) -> Text { value.text().without_trailing_zeros() }

// ## The grade

const opening = "Grade after the late policy: "

fn announcement(score: Points) -> Text { "{opening}{number(score)} out of " }

pub fn describe_grade(score: Points, possible: Points) -> Text {
  "{announcement(score)}{number(possible)}."
}

// Returns true if the comment tells the student that their grade is `score`.
pub fn announces(comment: Str, score: Points) -> Bool { comment.starts_with(announcement(score)) }

// ## The times

const timing_opening = "You submitted on"
const after_date = " at "

// A submission time that the clocks showed twice is read back as the first, unless this follows.
const submission_repeat_note = "You submitted after the clocks went back."

// Only the student reads this one, to check their lateness.
const deadline_repeat_note = "The deadline was after the clocks went back."

const zone_name_chars =
  ascii_set_where(c => c is 'A'..='Z' | 'a'..='z' | '0'..='9' | '/' | '_' | '+' | '-')

pub fn describe_timing(submitted_at: Moment, deadline: Deadline, time_zone: ZoneName?) -> Text {
  submitted = clocks.read(submitted_at, time_zone)
  due = clocks.read(deadline.at, time_zone)
  name = if deadline.is_extended { "your extended deadline" } else { "the deadline" }
  var notes = ""
  if submitted.is_repeat { notes.add(" {submission_repeat_note}") }
  if due.is_repeat { notes.add(" {deadline_repeat_note}") }
  "{timing_opening} {describe_time(submitted)}, and {name} was {describe_time(due)}.{notes}"
}

pub fn describe_time(reading: Reading) -> Text {
  "{reading.date}{after_date}{reading.time} {reading.zone_name}"
}

// Returns the submission time that one of the syncer's comments gives, to the millisecond. It
// goes by the zone that the comment names, since the policy's may have changed.
pub fn submission_time(comment: Str) -> Moment? {
  (_, some(timing)) = comment.cut_text("{timing_opening} ") else return none
  (date, some(clock_and_zone)) = timing.cut_text(after_date) else return none
  (clock, some(rest)) = clock_and_zone.cut(' ') else return none
  shown = try time.parse("{date}T{clock}Z")
  reading = Reading {
    date: time.date(shown),
    time: time.time_of_day(shown),
    zone_name: rest[..rest.bytes.skip(0, zone_name_chars)],
    is_repeat: rest.contains(submission_repeat_note),
  }

  reading.moment()
}

// ## The penalty
// Nothing is read back from this sentence.

pub fn describe_penalty(
  policy: Policy,
  raw: Points,
  assessment: Assessment,
  has_free_days: Bool,
) -> Text {
  match assessment.standing {
    :on_time => "That's on time, so nothing was deducted."
    :within_grace => {
      window = policy.grace_minutes.with_noun("minute")
      "That's within the grace window of {window}, so nothing was deducted."
    }
    :late(penalty) => {
      charged = penalty.days - penalty.free_days
      split = if has_free_days { ": {penalty.free_days} free and {charged} charged" } else { "" }
      days = "{penalty.days.with_noun("late day")}{split}"
      if charged == 0 { return "That counts as {days}, so nothing was deducted." }

      rate = "{number(policy.percent_per_day)}% of the possible points a day"
      cap = if penalty.is_capped { ", capped at {number(penalty.percent)}%" } else { "" }
      loss = "your raw score of {number(raw)} was lowered by {number(raw - assessment.score)}"
      "That counts as {days}, at {rate}{cap}, so {loss}."
    }
    :past_cutoff => {
      cutoff = "{policy.cutoff_days.with_noun("day")} after the deadline"
      "That's past the final cutoff, {cutoff}, so your raw score of {number(raw)} became 0."
    }
  }
}

// ## The free days
// This sentence is the only record of the free days that were used.

pub data DayRecord { used: Count, left: Count }

const record_opening = "Free late days: "
const after_used = " used here, "
const after_left = " left."

pub fn describe_record(record: DayRecord) -> Text {
  "{record_opening}{record.used}{after_used}{record.left}{after_left}"
}

// Returns the free late days that one of the syncer's comments records, if it has that sentence.
pub fn day_record(comment: Str) -> DayRecord? {
  [_, .., sentence] = comment.split_text(record_opening) else return none
  (used, some(rest)) = sentence.cut_text(after_used) else return none
  (left, some(_)) = rest.cut_text(after_left) else return none
  DayRecord { used: try used.parse_digits(10), left: try left.parse_digits(10) }
}

pub spec fn ends_with_record(comment: Str, record: DayRecord) -> Bool {
  comment.ends_with(describe_record(record))
}
