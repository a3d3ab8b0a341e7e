// A plain model of a series of runs on one assignment, for two students. It's written from SPEC.md,
// README.md and NOTES.md, and shares no code with the syncer or with its claims.
import time
import server/scenarios { Peers, checkpoint, run_command }
import /src/coursework { Comment, Coursework, Extension }
import /src/samples { due, essay, handed_in }
import /src/whole_runs/helpers/classes { submission_of }
import /src/whole_runs/helpers/running {
  Place, arguments, with_school, write_timed_scores, write_zone,
}
import /src/whole_runs/helpers/school {
  SaveDelays, announced_grade, teachers_comments, usual_school,
}
import ./common { Facts, Raw, Remark }

with scenarios, Peers = usual_school()

table Student | id: Text {
  ann         | "ann"
  bo          | "bo"
}

table Lateness | minutes: Int {
  in_grace     | 15
  one_day      | 16
  three_days   | 4000
  past_cutoff  | 10_081
}

type Event =
  | nothing
  | rescore(Student, Raw)
  | resubmit(Student, Lateness)
  | resubmit_and_score(Student, Lateness)
  | set_scored_time(Student, Lateness?)
  | extend_by_a_day(Student)
  | postpone_by_a_day
  | grade_by_hand(Student, Raw)
  | quote_the_comments(Student, author: Student)
  | remark(Student, Remark)
  | set_zone(Place)

type Ending = usual | dry_run | comment_refused(Student) | grade_refused(Student)

// In each round something happens, and then the teacher runs the syncer.
type Rounds = List<(Event, Ending)> where it.size <= 8

// `scored_minutes` is what the scores file gives as the time of the work that was scored.
data Paper {
  facts: Facts = Facts {},
  class_days: Int = 0,
  scored_minutes: Int? = none,
  told: Facts? = none,
  grade: Int? = none,
  comments: Int = 0,
}

fn Paper.row(self, student: Student) -> Text {
  scored_at = @scored_minutes.map(minutes => time.format(due + 1m * minutes)) else ""
  "{student.id},{@facts.raw},{scored_at}"
}

// Returns false if the student needs attention.
fn Paper.sync(edit self, student: Student, ending: Ending) -> Bool {
  if (@scored_minutes else @told?.minutes) is some(scored) and scored != @facts.minutes {
    return false
  }

  if @facts.missed_early_extension(@class_days) { return false }
  if ending is :dry_run { return true }

  score = @facts.score()
  needs_comment = if @grade == score {
    @told is some(told) and told.score() != score
  } else {
    @told != @facts
  }

  if needs_comment {
    if ending == :comment_refused(student) { return false }
    @told = @facts
    @comments += 1
  }

  if @grade != score and ending == :grade_refused(student) { return false }
  @grade = score
  true
}

// Makes the event happen in both the model and the fake.
fn happen(event: Event, edit papers: [Paper], edit work: Coursework) {
  match event {
    :nothing => {}
    :rescore(student, raw) => papers[Int(student)].facts.raw = raw.points
    :resubmit(student, lateness) => {
      papers[Int(student)].facts.minutes = lateness.minutes
      work.submissions[student.id].submitted_at = due + 1m * lateness.minutes
    }
    :resubmit_and_score(student, lateness) => {
      happen(:resubmit(student, lateness), edit papers, edit work)
      happen(:set_scored_time(student, lateness), edit papers, edit work)
    }
    :set_scored_time(student, lateness) => papers[Int(student)].scored_minutes = lateness?.minutes
    :extend_by_a_day(student) => {
      edit facts = papers[Int(student)].facts
      facts.extra_days += 1
      facts.is_extended = true
      due_at = due + 24h * facts.extra_days
      work.extensions.insert(0, Extension { student: student.id, due_at })
    }
    :postpone_by_a_day => {
      for edit paper in papers {
        paper.class_days += 1
        if not paper.facts.is_extended { paper.facts.extra_days += 1 }
      }

      work.assignment.due_at += 24h
    }
    :grade_by_hand(student, raw) => {
      papers[Int(student)].grade = raw.points
      work.submissions[student.id].grade = F64(raw.points)
    }
    :quote_the_comments(student, author) => {
      quotes = work.submissions[student.id].comments.reversed()
        .map(comment => Comment { author: author.id, text: comment.text })
      work.submissions[student.id].comments.append(quotes)
    }
    :remark(student, remark) => work.submissions[student.id].comments.push(remark.comment())
    :set_zone(place) => {
      for edit paper in papers { paper.facts.place = place }
      write_zone(place.time_zone())
    }
  }
}

test "any series of runs agrees with a plain model" (rounds: Rounds, delays: SaveDelays) {
  with_school(() => {
    Peers.delays = delays
    Peers.assignments["essay"] = essay([handed_in("ann", 16m), handed_in("bo", 16m)])
    var papers = [Paper {}, Paper {}]
    for (event, ending) in rounds {
      var work = Peers.assignments["essay"]
      happen(event, edit papers, edit work)
      Peers.assignments["essay"] = work
      write_timed_scores("{papers[0].row(:ann)}\n{papers[1].row(:bo)}")
      Peers.closed_to_comments = if ending is :comment_refused(student) { student.id } else { none }
      Peers.closed_to_grades = if ending is :grade_refused(student) { student.id } else { none }
      since = checkpoint()
      run = run_command(if ending is :dry_run { "{arguments} --dry-run" } else { arguments })

      // This is all that a run would see if it started now.
      Peers.save_queued_posts(Clock.now())
      var is_complete = true
      for student in Student.all {
        edit paper = papers[Int(student)]
        was_graded = paper.grade == paper.facts.score()
        if not paper.sync(student, ending) { is_complete = false }

        submission = submission_of(student.id)
        expect submission.grade == paper.grade.map(grade => F64(grade))
        expect announced_grade(submission) == paper.told.map(told => F64(told.score()))
        expect teachers_comments(submission).size == paper.comments
        if teachers_comments(submission).last() is some(latest) {
          told = paper.told else panic("the model has counted that comment")
          told.expect_times_in(latest, due)
        }

        grade_call = "PUT /courses/bio/assignments/essay/submissions/{student.id}/"
        if was_graded { expect since.outgoing_calls(grade_call).is_empty() }
      }

      expect run.exit_code == if is_complete { 0 } else { 1 }
    }
  })
}
