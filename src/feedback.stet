// Marks one submission, and words the comment that explains its score to the student.
import time
import ./coursework { Coursework, Deadline }
import ./policy { Assessment, Hundredths, Points, Policy }

// Later runs find the syncer's comments by these words, so changing them makes it post again.
const opening = "Grade after the late policy: "

// Later runs read back the time that follows these words, to know which submission was scored.
const timing_opening = "You submitted on "

// A score, with the comment that explains it.
pub data Mark { score: Points, comment: Text }

pub fn mark(
  policy: Policy,
  work: Coursework,
  student: Str,
  submitted_at: Moment,
  raw: Points,
) -> Mark {
  claim result.score
    == policy.assess(
      raw,
      work.assignment.points_possible,
      submitted_at - work.deadline_for(student).at,
    ).score

  // A student who meets any extension that they were given loses nothing.
  claim every extension in work.extensions {
    if extension.student == student and submitted_at <= extension.due_at { result.score == raw }
  }

  // The comment gives this very score, in words that a later run will know.
  claim announces(result.comment, result.score) and is_from_syncer(result.comment)

  deadline = work.deadline_for(student)
  possible = work.assignment.points_possible
  assessment = policy.assess(raw, possible, submitted_at - deadline.at)
  sentences = [
    "{announcement(assessment.score)}{number(possible)}.",
    describe_timing(submitted_at, deadline),
    describe_penalty(policy, raw, assessment),
  ]
  Mark { score: assessment.score, comment: sentences.join(" ") }
}

// Returns true if the comment is worded as the syncer's are.
pub fn is_from_syncer(comment: Str) -> Bool { comment.starts_with(opening) }

// Returns true if the comment tells the student that their grade is `score`.
pub fn announces(comment: Str, score: Points) -> Bool { comment.starts_with(announcement(score)) }

// Returns the submission time that one of the syncer's comments gives, to the millisecond.
pub fn submission_time(comment: Str) -> Moment? {
  (_, some(timing)) = comment.cut_text(timing_opening) else return none
  (described, some(_)) = timing.cut_text(" UTC") else return none
  time.parse("{described.replace(" at ", "T")}Z")
}

pub fn number(value: Hundredths) -> Text { value.text().without_trailing_zeros() }

fn announcement(score: Points) -> Text { "{opening}{number(score)} out of " }

fn describe_timing(submitted_at: Moment, deadline: Deadline) -> Text {
  name = if deadline.is_extended { "your extended deadline" } else { "the deadline" }
  "{timing_opening}{describe_time(submitted_at)}, and {name} was {describe_time(deadline.at)}."
}

fn describe_time(moment: Moment) -> Text { "{time.date(moment)} at {time.time_of_day(moment)} UTC" }

fn describe_penalty(policy: Policy, raw: Points, assessment: Assessment) -> Text {
  match assessment.standing {
    :on_time => "That's on time, so nothing was deducted."
    :within_grace => {
      window = policy.grace_minutes.with_noun("minute")
      "That's within the grace window of {window}, so nothing was deducted."
    }
    :late(penalty) => {
      days = penalty.days.with_noun("late day")
      rate = "{number(policy.percent_per_day)}% of the possible points a day"
      cap = if penalty.is_capped { ", capped at {number(penalty.percent)}%" } else { "" }
      loss = "your raw score of {number(raw)} was lowered by {number(raw - assessment.score)}"
      "That counts as {days}, at {rate}{cap}, so {loss}."
    }
    :past_cutoff => {
      cutoff = "{policy.cutoff_days.with_noun("day")} after the deadline"
      "That's past the final cutoff, {cutoff}, so your raw score of {number(raw)} became 0."
    }
  }
}
