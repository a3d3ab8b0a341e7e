// The words of the comment that explains a score to the student.
import time
import ./clocks { Reading, ZoneName }
import ./coursework { Deadline }
import ./policy { Assessment, Count, Hundredths, Points, Policy }
import ./rules

// Later runs find the syncer's comments by these words, so changing them makes it post again.
const opening = "Grade after the late policy: "

// They look for these words too, and read back the time that follows, to know which submission was
// scored.
const timing_opening = "You submitted on"

// A time that the clocks showed twice is read back as the first, unless the comment says this.
const repeat_note = "You submitted after the clocks went back."

// Only the student reads this one, to check their lateness.
const deadline_repeat_note = "The deadline was after the clocks went back."

const zone_name_chars =
  ascii_set_where(c => c is 'A'..='Z' | 'a'..='z' | '0'..='9' | '/' | '_' | '+' | '-')

// The sentence that begins with these words is the only record of the free days that were used.
const record_opening = "Free late days: "

pub data DayRecord { used: Count, left: Count }

// Returns true if the comment is worded as the syncer's are. The opening isn't enough, since people
// quote it to ask about a grade.
pub fn is_from_syncer(comment: Str) -> Bool {
  claim result == rules.is_in_syncers_words(comment)

  comment.starts_with(opening) and comment.contains(timing_opening)
}

// Returns true if the comment tells the student that their grade is `score`.
pub fn announces(comment: Str, score: Points) -> Bool { comment.starts_with(announcement(score)) }

pub spec fn ends_with_record(comment: Str, record: DayRecord) -> Bool {
  comment.ends_with(describe_record(record))
}

// Returns the submission time that one of the syncer's comments gives, to the millisecond. It
// goes by the zone that the comment names, since the policy's may have changed.
pub fn submission_time(comment: Str) -> Moment? {
  (_, some(timing)) = comment.cut_text("{timing_opening} ") else return none
  (date, some(clock_and_zone)) = timing.cut_text(" at ") else return none
  (clock, some(rest)) = clock_and_zone.cut(' ') else return none
  shown = try time.parse("{date}T{clock}Z")
  reading = Reading {
    date: time.date(shown),
    time: time.time_of_day(shown),
    zone_name: rest[..rest.bytes.skip(0, zone_name_chars)],
    is_repeat: rest.contains(repeat_note),
  }

  reading.moment()
}

// Returns the free late days that one of the syncer's comments records, if it has that sentence.
pub fn day_record(comment: Str) -> DayRecord? {
  [_, .., sentence] = comment.split_text(record_opening) else return none
  (used, some(rest)) = sentence.cut_text(" used here, ") else return none
  (left, some(_)) = rest.cut_text(" left.") else return none
  DayRecord { used: try used.parse_digits(10), left: try left.parse_digits(10) }
}

pub fn number(value: Hundredths) -> Text { value.text().without_trailing_zeros() }

pub fn describe_grade(score: Points, possible: Points) -> Text {
  "{announcement(score)}{number(possible)}."
}

fn announcement(score: Points) -> Text { "{opening}{number(score)} out of " }

pub fn describe_timing(submitted_at: Moment, deadline: Deadline, time_zone: ZoneName?) -> Text {
  submitted = clocks.read(submitted_at, time_zone)
  due = clocks.read(deadline.at, time_zone)
  name = if deadline.is_extended { "your extended deadline" } else { "the deadline" }
  var notes = ""
  if submitted.is_repeat { notes.add(" {repeat_note}") }
  if due.is_repeat { notes.add(" {deadline_repeat_note}") }
  "{timing_opening} {describe_time(submitted)}, and {name} was {describe_time(due)}.{notes}"
}

pub fn describe_time(reading: Reading) -> Text {
  "{reading.date} at {reading.time} {reading.zone_name}"
}

pub fn describe_record(record: DayRecord) -> Text {
  "{record_opening}{record.used} used here, {record.left} left."
}

pub fn describe_penalty(
  policy: Policy,
  raw: Points,
  assessment: Assessment,
  has_free_days: Bool,
) -> Text {
  match assessment.standing {
    :on_time => "That's on time, so nothing was deducted."
    :within_grace => {
      window = policy.grace_minutes.with_noun("minute")
      "That's within the grace window of {window}, so nothing was deducted."
    }
    :late(penalty) => {
      charged = penalty.days - penalty.free_days
      split = if has_free_days { ": {penalty.free_days} free and {charged} charged" } else { "" }
      days = "{penalty.days.with_noun("late day")}{split}"
      if charged == 0 { return "That counts as {days}, so nothing was deducted." }

      rate = "{number(policy.percent_per_day)}% of the possible points a day"
      cap = if penalty.is_capped { ", capped at {number(penalty.percent)}%" } else { "" }
      loss = "your raw score of {number(raw)} was lowered by {number(raw - assessment.score)}"
      "That counts as {days}, at {rate}{cap}, so {loss}."
    }
    :past_cutoff => {
      cutoff = "{policy.cutoff_days.with_noun("day")} after the deadline"
      "That's past the final cutoff, {cutoff}, so your raw score of {number(raw)} became 0."
    }
  }
}
