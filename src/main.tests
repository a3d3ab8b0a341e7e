// These tests run the real main against a fake learning system, on a simulated network and clock.
import server/scenarios { CommandResult, Peers, checkpoint, run_command, write_file }
import ./coursework { Extension }
import ./whole_runs/helpers/classes { resubmit, submission_of }
import ./whole_runs/helpers/running {
  Place, arguments, arguments_for, balances, expect_refusal, policy_with, three_days,
  timed_scores_with, usual_policy_json, with_school, write_policy_with, write_scores,
  write_timed_scores,
}
import ./whole_runs/helpers/school { SaveDelays, announced_grade, teachers_comments, usual_school }
import ./whole_runs/helpers/term { anns_days, essays, expect_marked, with_term }
import ./whole_runs/models/common { Facts, Raw, Remark }

with scenarios, Peers = usual_school()

test "a bad policy is refused before any call" {
  with_school(() => {
    (good, bad) = each(
      (`"grace_minutes":15`, `"grace_minutes":-1`),
      (`"grace_minutes":15`, `"grace_minutes":10081`),
      (`"percent_per_day":10`, `"percent_per_day":-10`),
      (`"cap_percent":25`, `"cap_percent":101`),
      (`"cutoff_days":7`, `"cutoff_days":7,"cutoff_hours":1`),
      (`,"cutoff_days":7`, ""),
    )
    write_file("policy.json", usual_policy_json.replace(good, bad))
    since = checkpoint()
    run = run_command(arguments)
    expect run.exit_code == 2 and run.stderr.starts_with("late-sync: can't read the policy: ")
    expect since.outgoing_calls("").is_empty()
  })
}

test "bad scores are refused before any call" {
  with_school(() => {
    write_scores("ann,90\nann,80")
    since = checkpoint()
    expect run_command(arguments) == CommandResult {
      exit_code: 2,
      stderr: "late-sync: can't read the scores: \"ann\" is listed more than once\n",
    }

    expect since.outgoing_calls("").is_empty()
  })
}

test "the scored times are checked before the settings are" {
  (rows, complaint) = each(
    ("ann,90,yesterday", "submitted_at"),
    ("ann,90,2027-01-01T11:00:00Z\nbo,87.5,2027-01-01T11:00:00", "submitted_at"),
    ("ann,90,\nbo,,2027-02-30T11:00:00Z", "submitted_at"),
    ("ann,90,2027-01-01T11:00:00Z\nbo,87.5,2027-01-03T04:00:00.6-05:00\ncy,80,\ndi,,", "LMS_URL"),
  )
  option = each("", "--dry-run")
  expect_refusal("{arguments} {option}", complaint, scores_csv: timed_scores_with(rows))
}

test "a misspelled submitted_at heading is refused, unless the real one is there too" {
  (scores, complaint) = each(
    ("student,score,Submitted_At\nann,90,2027-01-01T11:00:00Z\n", "submitted_at"),
    ("student,score,Submitted At\nann,90,2027-01-01T11:00:00Z\n", "submitted_at"),
    (
      "student,score,Submitted At,submitted_at,submitted_by\n"
        + "a/b,90,New Year's Day,2027-01-01T11:00:00Z,ann\n...,80,,,\n",
      "LMS_URL",
    ),
  )
  expect_refusal(arguments, complaint, scores_csv: scores)
}

test "a bad option or setting is refused before any call" {
  with_school(() => {
    since = checkpoint()
    command = each("{arguments} --rate 0", "{arguments} --dryrun", "LMS_URL=nowhere {arguments}")
    expect run_command(command).exit_code == 2
    expect since.outgoing_calls("").is_empty()
  })
}

test "bad free late days are refused by name, before the settings are checked" {
  (good, bad) = each(
    (`"essay3"`, `"essay1"`),
    (`"essay3"`, `""`),
    (`"essay3"`, `" \t\u00a0"`),
    (`"essay3"`, "3"),
    ("3,", "-1,"),
    ("3,", "2.5,"),
    ("2,", "-1,"),
    ("2,", `"2",`),
    ("2,", `2, "per_term": 1,`),
    ("2,", `2, "per_student": 4,`),
    (`"per_student": 3,`, ""),
    (`"per_assignment": 2,`, ""),
    (`, "assignments": ["essay1", "essay2", "essay3"]`, ""),
    (`["essay1", "essay2", "essay3"]`, "null"),
    (three_days, "3"),
  )
  expect_refusal(
    arguments_for("essay1"),
    "free_late_days",
    policy_with(three_days.replace(good, bad)),
  )
}

test "a policy may give no free days, or allow more on one assignment than in all" {
  days = each(three_days.replace("3,", "0,").replace("2,", "5,"), "null")
  expect_refusal(arguments_for("essay1"), "LMS_URL", policy_with(days))
}

test "balances need free late days, and are checked before the settings are" {
  (days, complaint) = each(("null", "free_late_days"), (three_days, "LMS_URL"))
  expect_refusal(balances, complaint, policy_with(days))
}

test "a policy without the field has no balances" {
  with_school(() => {
    run = run_command(balances)
    expect run.exit_code == 2 and run.stdout == "" and run.stderr.contains("free_late_days")
    expect Peers.calls == 0
  })
}

test "an assignment and scores are needed for a sync, and refused for balances" {
  (options, complaint) = each(
    ("--scores scores.csv", "late-sync: --assignment is needed (see --help)\n"),
    ("--assignment essay1", "late-sync: --scores is needed (see --help)\n"),
    ("--balances --assignment essay1", "--balances can't go with"),
    ("--balances --scores scores.csv", "--balances can't go with"),
    ("--balances --assignment essay1 --scores scores.csv", "--balances can't go with"),
  )
  expect_refusal("--course bio --policy policy.json {options}", complaint, policy_with(three_days))
}

type Essay = essay1 | essay2 | essay3

table Lateness | minutes: Int {
  in_grace     | 15
  one_day      | 16
  two_days     | 2880
  three_days   | 2881
  five_days    | 5761
  past_cutoff  | 10_081
}

// Each of these happens to the essay that's synced next.
type Twist =
  | nothing
  | rescore(Raw)
  | blank_score
  | resubmit(Lateness)
  | resubmit_and_score(Lateness)
  | extend_by_a_day
  | postpone_by_two_days
  | grade_by_hand(Raw)
  | remark(Remark)
  | delete_comments
  | set_zone(Place)

type Luck = usual | dry_run | comment_refused | grade_refused
type Syncs = List<(Essay, Twist, Luck)> where it.size <= 10
type FewDays = Int where 0 <= it <= 4

// What the latest comment says of the work, and the days that it records.
data Told { facts: Facts, score: Int, used: Int, left: Int }

data Paper {
  facts: Facts,
  class_days: Int = 0,
  scored_minutes: Int,
  told: Told? = none,
  grade: Int? = none,
  comments: Int = 0,
}

fn Paper.used(self) -> Int { @told?.used else 0 }

fn Paper.first_deadline(self, work: Coursework) -> Moment {
  work.assignment.due_at - 24h * @class_days
}

// Spends one day at a time, and takes them all back if they've saved nothing.
fn Facts.told_with(self, available: Int, per_assignment: Int) -> Told {
  late = @minutes - @extra_days * 1440
  in_full = Told { facts: self, score: @score(), used: 0, left: available }
  if late <= 15 or late > 7 * 1440 { return in_full }

  var charged = late.ceil_div(1440), used = 0
  while charged > 0 and used < available and used < per_assignment {
    charged -= 1
    used += 1
  }

  if charged * 10 >= 25 { return in_full }
  Told { facts: self, score: max(@raw - charged * 10, 0), used, left: available - used }
}

// Returns false if Ann needs attention.
fn Paper.sync(edit self, news: Told, luck: Luck) -> Bool {
  if @scored_minutes != @facts.minutes { return false }
  if @facts.missed_early_extension(@class_days) { return false }
  if luck is :dry_run { return true }

  needs_comment = if @grade == news.score {
    @used() != news.used or (@told is some(told) and told.score != news.score)
  } else {
    @told?.facts != news.facts or @used() != news.used
  }

  if needs_comment {
    if luck is :comment_refused { return false }
    @told = news
    @comments += 1
  }

  if @grade != news.score and luck is :grade_refused { return false }
  @grade = news.score
  true
}

// Makes the twist happen in both the model and the fake.
fn Paper.undergo(edit self, twist: Twist, edit work: Coursework) {
  due_at = @first_deadline(work)
  match twist {
    :nothing | :blank_score => {}
    :set_zone(place) => @facts.place = place
    :rescore(raw) => @facts.raw = raw.points
    :resubmit(lateness) => {
      @facts.minutes = lateness.minutes
      work.submissions["ann"].submitted_at = due_at + 1m * lateness.minutes
    }
    :resubmit_and_score(lateness) => {
      @undergo(:resubmit(lateness), edit work)
      @scored_minutes = lateness.minutes
    }
    :extend_by_a_day => {
      @facts.extra_days += 1
      @facts.is_extended = true
      work.extensions.push(Extension { student: "ann", due_at: due_at + 24h * @facts.extra_days })
    }
    :postpone_by_two_days => {
      @class_days += 2
      if not @facts.is_extended { @facts.extra_days += 2 }
      work.assignment.due_at += 48h
    }
    :grade_by_hand(raw) => {
      @grade = raw.points
      work.submissions["ann"].grade = F64(raw.points)
    }
    :remark(remark) => work.submissions["ann"].comments.push(remark.comment())
    :delete_comments => {
      @told = none
      @comments = 0
      work.submissions["ann"].comments.clear()
    }
  }
}

test "any term agrees with a plain model, and never spends more days than there are" (
  syncs: Syncs,
  per_student: FewDays,
  per_assignment: FewDays,
  delays: SaveDelays,
) {
  with_term(() => {
    Peers.delays = delays
    terms = policy.FreeLateDays {
      per_student,
      per_assignment,
      assignments: ["essay1", "essay2", "essay3"],
    }

    write_policy_with(json.encode(terms))
    var papers =
      [1500, 2940, 16].map(minutes => Paper { facts: Facts { minutes }, scored_minutes: minutes })
    for (which, twist, luck) in syncs {
      available = per_student - papers.sum(paper => paper.used()) + papers[Int(which)].used()
      edit paper = papers[Int(which)]
      var work = Peers.assignments[which.name]
      paper.undergo(twist, edit work)
      write_policy_with(json.encode(terms), paper.facts.place.time_zone())
      raw = if twist is :blank_score { "" } else { "{paper.facts.raw}" }
      write_timed_scores("ann,{raw},{paper.first_deadline(work) + 1m * paper.scored_minutes}")
      Peers.assignments[which.name] = work
      Peers.closed_to_comments = if luck is :comment_refused { "ann" } else { none }
      Peers.closed_to_grades = if luck is :grade_refused { "ann" } else { none }
      option = if luck is :dry_run { "--dry-run" } else { "" }
      run = run_command("{arguments_for(which.name)} {option}")
      Peers.save_queued_posts(Clock.now())

      is_complete =
        twist is :blank_score or paper.sync(paper.facts.told_with(available, per_assignment), luck)
      expect run.exit_code == if is_complete { 0 } else { 1 }
      for number, assignment in essays { expect_as_modeled(assignment, papers[number]) }
      expect essays.sum(assignment => anns_days(assignment)) <= per_student
    }

    left = per_student - papers.sum(paper => paper.used())
    expect run_command(balances).stdout.starts_with("ann: {left} left")
  })
}

fn expect_as_modeled(assignment: Str, paper: Paper) {
  submission = submission_of("ann", assignment)
  expect submission.grade == paper.grade.map(grade => F64(grade))
  comments = teachers_comments(submission)
  expect comments.size == paper.comments
  if paper.told is some(told) {
    expect announced_grade(submission) == F64(told.score)
    expect_marked(assignment, "ann", submission.grade, told.used, told.left)
    due_at = paper.first_deadline(Peers.assignments[assignment])
    told.facts.expect_times_in(comments[paper.comments - 1], due_at)
  }
}

test "anything but a zone's name is refused by the field's name, before the settings are checked" {
  time_zone = each(
    `"America/Springfield"`,
    `"-05:00"`,
    `"america/new_york"`,
    `"America/New_York "`,
    `"America"`,
    `"JST-9"`,
    `"localtime"`,
    `"../zoneinfo/UTC"`,
    `""`,
    "-5",
    `["UTC"]`,
  )
  command = each(arguments, "{arguments} --dry-run", balances)
  expect_refusal(command, "time_zone", policy_with("null", time_zone))
}

test "a zone's name is accepted, even an old one, and so is null" {
  time_zone = each(`"America/New_York"`, `"Asia/Kolkata"`, `"US/Eastern"`, `"UTC"`, "null")
  (command, free_late_days) = each((arguments, "null"), (balances, three_days))
  expect_refusal(command, "LMS_URL", policy_with(free_late_days, time_zone))
}
