// A plain model of one student's term, with free late days. It's written from the rules in
// README.md, and shares no code with the syncer or with its claims.
import json
import server/scenarios { Peers, run_command }
import /src/coursework { Coursework, Extension }
import /src/policy { FreeLateDays }
import /src/whole_runs/helpers/classes { submission_of }
import /src/whole_runs/helpers/running {
  Place, arguments_for, balances, write_policy_with, write_timed_scores,
}
import /src/whole_runs/helpers/school {
  SaveDelays, announced_grade, teachers_comments, usual_school,
}
import /src/whole_runs/helpers/term { anns_days, essays, expect_marked, with_term }
import ./common { Facts, Raw, Remark }

with scenarios, Peers = usual_school()

type Essay = essay1 | essay2 | essay3

table Lateness | minutes: Int {
  in_grace     | 15
  one_day      | 16
  two_days     | 2880
  three_days   | 2881
  five_days    | 5761
  past_cutoff  | 10_081
}

type Event =
  | nothing
  | rescore(Raw)
  | blank_score
  | resubmit(Lateness)
  | resubmit_and_score(Lateness)
  | extend_by_a_day
  | postpone_by_two_days
  | grade_by_hand(Raw)
  | remark(Remark)
  | delete_comments
  | set_zone(Place)

type Ending = usual | dry_run | comment_refused | grade_refused

// In each round something happens to one essay, and then the teacher syncs it.
type Rounds = List<(Essay, Event, Ending)> where it.size <= 10
type FewDays = Int where 0 <= it <= 4

// What the latest comment says of the work, and the days that it records.
data Told { facts: Facts, score: Int, used: Int, left: Int }

data Paper {
  facts: Facts,
  class_days: Int = 0,
  scored_minutes: Int,
  told: Told? = none,
  grade: Int? = none,
  comments: Int = 0,
}

fn Paper.used(self) -> Int { @told?.used else 0 }

fn Paper.first_deadline(self, work: Coursework) -> Moment {
  work.assignment.due_at - 24h * @class_days
}

// Spends one day at a time, and takes them all back if they've saved nothing.
fn Facts.told_with(self, available: Int, per_assignment: Int) -> Told {
  late = @minutes - @extra_days * 1440
  in_full = Told { facts: self, score: @score(), used: 0, left: available }
  if late <= 15 or late > 7 * 1440 { return in_full }

  var charged = late.ceil_div(1440), used = 0
  while charged > 0 and used < available and used < per_assignment {
    charged -= 1
    used += 1
  }

  if charged * 10 >= 25 { return in_full }
  Told { facts: self, score: max(@raw - charged * 10, 0), used, left: available - used }
}

// Returns false if Ann needs attention.
fn Paper.sync(edit self, news: Told, ending: Ending) -> Bool {
  if @scored_minutes != @facts.minutes { return false }
  if @facts.missed_early_extension(@class_days) { return false }
  if ending is :dry_run { return true }

  needs_comment = if @grade == news.score {
    @used() != news.used or (@told is some(told) and told.score != news.score)
  } else {
    @told?.facts != news.facts or @used() != news.used
  }

  if needs_comment {
    if ending is :comment_refused { return false }
    @told = news
    @comments += 1
  }

  if @grade != news.score and ending is :grade_refused { return false }
  @grade = news.score
  true
}

// Makes the event happen in both the model and the fake.
fn happen(event: Event, edit paper: Paper, edit work: Coursework) {
  due_at = paper.first_deadline(work)
  match event {
    :nothing | :blank_score => {}
    :set_zone(place) => paper.facts.place = place
    :rescore(raw) => paper.facts.raw = raw.points
    :resubmit(lateness) => {
      paper.facts.minutes = lateness.minutes
      work.submissions["ann"].submitted_at = due_at + 1m * lateness.minutes
    }
    :resubmit_and_score(lateness) => {
      happen(:resubmit(lateness), edit paper, edit work)
      paper.scored_minutes = lateness.minutes
    }
    :extend_by_a_day => {
      paper.facts.extra_days += 1
      paper.facts.is_extended = true
      work.extensions.push(Extension {
        student: "ann",
        due_at: due_at + 24h * paper.facts.extra_days,
      })
    }
    :postpone_by_two_days => {
      paper.class_days += 2
      if not paper.facts.is_extended { paper.facts.extra_days += 2 }
      work.assignment.due_at += 48h
    }
    :grade_by_hand(raw) => {
      paper.grade = raw.points
      work.submissions["ann"].grade = F64(raw.points)
    }
    :remark(remark) => work.submissions["ann"].comments.push(remark.comment())
    :delete_comments => {
      paper.told = none
      paper.comments = 0
      work.submissions["ann"].comments.clear()
    }
  }
}

test "any term agrees with a plain model, and never spends more days than there are" (
  rounds: Rounds,
  per_student: FewDays,
  per_assignment: FewDays,
  delays: SaveDelays,
) {
  with_term(() => {
    Peers.delays = delays
    terms = FreeLateDays {
      per_student,
      per_assignment,
      assignments: ["essay1", "essay2", "essay3"],
    }

    write_policy_with(json.encode(terms))
    var papers =
      [1500, 2940, 16].map(minutes => Paper { facts: Facts { minutes }, scored_minutes: minutes })
    for (which, event, ending) in rounds {
      available = per_student - papers.sum(paper => paper.used()) + papers[Int(which)].used()
      edit paper = papers[Int(which)]
      var work = Peers.assignments[which.name]
      happen(event, edit paper, edit work)
      write_policy_with(json.encode(terms), paper.facts.place.time_zone())
      raw = if event is :blank_score { "" } else { "{paper.facts.raw}" }
      write_timed_scores("ann,{raw},{paper.first_deadline(work) + 1m * paper.scored_minutes}")
      Peers.assignments[which.name] = work
      Peers.closed_to_comments = if ending is :comment_refused { "ann" } else { none }
      Peers.closed_to_grades = if ending is :grade_refused { "ann" } else { none }
      option = if ending is :dry_run { "--dry-run" } else { "" }
      run = run_command("{arguments_for(which.name)} {option}")
      Peers.save_queued_posts(Clock.now())

      is_complete = event is :blank_score
        or paper.sync(paper.facts.told_with(available, per_assignment), ending)
      expect run.exit_code == if is_complete { 0 } else { 1 }
      for number, assignment in essays { expect_as_modeled(assignment, papers[number]) }
      expect essays.sum(assignment => anns_days(assignment)) <= per_student
    }

    left = per_student - papers.sum(paper => paper.used())
    expect run_command(balances).stdout.starts_with("ann: {left} left")
  })
}

fn expect_as_modeled(assignment: Str, paper: Paper) {
  submission = submission_of("ann", assignment)
  expect submission.grade == paper.grade.map(grade => F64(grade))
  comments = teachers_comments(submission)
  expect comments.size == paper.comments
  if paper.told is some(told) {
    expect announced_grade(submission) == F64(told.score)
    expect_marked(assignment, "ann", submission.grade, told.used, told.left)
    due_at = paper.first_deadline(Peers.assignments[assignment])
    told.facts.expect_times_in(comments[paper.comments - 1], due_at)
  }
}
