import json
import ./coursework { Comment, Extension }
import ./policy { Hundredths, Points }
import ./samples { due, essay, handed_in, usual_policy }

// Ann's work is an hour late in these tests, so it loses 10 points.
fn comment_for(raw: Points, author: Str = "teacher") -> Comment {
  Comment {
    author,
    text: marking.mark_student(usual_policy, essay([]), "ann", due + 1h, raw).comment,
  }
}

fn posts_for_raw_90(grade: F64?, comments: [Comment]) -> Posts? {
  work = essay([Submission { ..handed_in("ann", 1h), grade, comments }])
  match decide(usual_policy, work, "ann", RawScore { points: 90 }) {
    :change(change) => change.posts
    :skip(:unchanged) => none
    :skip(:not_scored | :held(_)) => panic("Ann has a score for her submission, and no extension")
  }
}

test "a new or different grade comes with a comment" {
  expect posts_for_raw_90(none, []) == :comment_and_grade
  expect posts_for_raw_90(each(90.0, 80.001), []) == :comment_and_grade
  expect posts_for_raw_90(70.0, [comment_for(80)]) == :comment_and_grade
}

test "a grade that hasn't changed is skipped" {
  expect posts_for_raw_90(80.0, []) is none
  expect posts_for_raw_90(80.0, [comment_for(70), comment_for(90)]) is none
}

test "a comment that an earlier run posted isn't posted again" {
  remark = Comment { author: "teacher", text: "Nice work." }
  expect posts_for_raw_90(none, [comment_for(90), remark]) == :grade_only
}

test "a comment is posted again if a different one has come since" {
  expect posts_for_raw_90(70.0, [comment_for(90), comment_for(80)]) == :comment_and_grade
}

test "a student's copy of the comment doesn't stand in for it" {
  expect posts_for_raw_90(none, [comment_for(90, author: "ann")]) == :comment_and_grade
}

test "a comment that announces a grade which never came is corrected" {
  expect posts_for_raw_90(80.0, [comment_for(90), comment_for(50)]) == :comment_only
}

test "any grade that was posted is recognized when it's read back" (cents: u32) {
  score: Points = Hundredths.units(cents)
  grade = json.decode<F64>(json.encode(score))
  expect Submission { ..handed_in("ann", 0s), grade }.has_grade(score)
}

test "nothing is posted for a student who lacks a score or a submission" {
  work = essay([
    handed_in("ann", 0s),
    Submission { ..handed_in("bo", 0s), submitted_at: none },
    Submission { ..handed_in("cy", 0s), submitted_at: none },
  ])
  raw_scores = scores.parse("student,score\nbo,90\ntypo,90\n")
  expect make(Snapshot { policy: usual_policy, scores: raw_scores, work }) == [
    Entry { student: "bo", verdict: :skip(:held(:no_submission)) },
    Entry { student: "typo", verdict: :skip(:held(:no_submission)) },
    Entry { student: "ann", verdict: :skip(:not_scored) },
  ]
}

// Returns the time that Ann's raw 90 is taken to be for, if that isn't her submission's.
fn other_time(submission: Submission, given: Moment? = none) -> Moment? {
  work = essay([submission, handed_in("bo", 0s)])
  raw = RawScore { points: 90, submitted_at: given }
  :skip(:held(:other_work(times))) = decide(usual_policy, work, "ann", raw) else return none
  expect times.latest == submission.submitted_at
  times.scored
}

test "two times are of one submission just when they're in the same second" {
  submission = handed_in("ann", 1h + each(0s, 999_999us))
  expect other_time(submission, due + 1h + each(0s, 999_999us)) is none

  outside = due + 1h + each(-1us, 1s)
  expect other_time(submission, outside) == outside
}

test "a resubmission is held back even if its grade wouldn't change, or was never posted" {
  grade = each(none, some(80.0))
  submission = Submission { ..handed_in("ann", 2h), grade, comments: [comment_for(90)] }
  expect other_time(submission) == due + 1h
}

test "the time in the scores outranks the one in a comment" {
  comments = [comment_for(90)]
  expect other_time(Submission { ..handed_in("ann", 2h), comments }, due + 2h) is none
  expect other_time(Submission { ..handed_in("ann", 1h), comments }, due + 2h) == due + 2h
}

test "a student can't move the scored time by writing a comment" {
  text = marking.mark_student(usual_policy, essay([]), "ann", due + 2h, 90).comment
  comments = [comment_for(90), Comment { author: each("ann", "bo"), text }]
  expect other_time(Submission { ..handed_in("ann", 2h), comments }) == due + 1h
}

test "the scored time is unknown if the syncer's latest comment gives none" {
  text = "Grade after the late policy: 80 out of 100. You submitted on Monday."
  comments = [comment_for(90), Comment { author: "teacher", text }]
  expect other_time(Submission { ..handed_in("ann", 2h), comments }) is none
}

test "a submission that's gone is missing, whichever was scored" {
  work = essay([Submission { ..handed_in("ann", 0s), submitted_at: none }])
  raw = RawScore { points: 90, submitted_at: due }
  expect decide(usual_policy, work, "ann", raw) == :skip(:held(:no_submission))
}

// Each of Ann's extensions is this long after the deadline.
fn verdict_with(extensions: [Duration], submission: Submission, row: Str = "ann,90,") -> Verdict {
  granted = extensions.map(extra => Extension { student: "ann", due_at: due + extra })
  raw_scores = scores.parse("student,score,submitted_at\n{row}\n")
  work = essay([submission], granted)
  make(Snapshot { policy: usual_policy, scores: raw_scores, work })[0].verdict
}

test "work past an early extension's grace window is held back, even if its grade is there" {
  lateness = each(-48h + 15m + 1us, 0s, 1h, 1000h)
  submission = Submission { ..handed_in("ann", lateness), grade: each(none, 0.0, 70.0, 80.0, 90.0) }
  expect verdict_with([-72h, -48h, -96h], submission)
    == :skip(:held(:early_extension(EarlyExtension { extended_to: due - 48h, due_at: due })))
}

test "an extension is only early if it's before the deadline, and only matters if it's missed" {
  (extension, lateness, score) =
    each((-48h, -48h + 15m, 90.0), (-1us, 15m - 1us, 90.0), (0s, 1h, 80.0))
  expect verdict_with([extension, -72h], handed_in("ann", lateness)) is :change(change)
    and F64(change.mark.score) == score
}

test "a blank score, missing work and a resubmission each outrank an early extension" {
  submission = handed_in("ann", 0s)
  expect verdict_with([-48h], submission, "ann,,") == :skip(:not_scored)
  expect verdict_with([-48h], Submission { ..submission, submitted_at: none })
    == :skip(:held(:no_submission))
  expect verdict_with([-48h], submission, "ann,90,{due - 48h}") is :skip(:held(:other_work(_)))
}
