// Carries out a plan, and prints what happens for each student.
import io
import ./gradebook { Gradebook }
import ./plan { Change, Entry }
import ./replies { Cause }
import ./report { Outcome }

pub fn run(entries: [Entry], is_dry_run: Bool) -> Summary {
  proved require plan.has_each_student_once(entries)

  // No student is posted to twice.
  claim before gradebook.publish(student, _) { gradebook.publish(student, _) never called }

  claim if is_dry_run {
    Gradebook.post_comment never called and Gradebook.post_grade never called
  }

  claim result.needing_attention >= 0
  claim if result.needing_attention == 0 {
    every entry in entries { is_done(entry, is_dry_run) }
  }

  // Nobody needs attention without a cause.
  claim if result.needing_attention > 0 {
    entries.any(entry => entry.verdict is :skip(:held(_))) or gradebook.publish failed _
  }

  // While the learning system is up, server errors and rejections never keep a student from their
  // turn.
  claim is_dry_run or has_seemed_down() or every entry in entries {
    entry.verdict is not :change(_) or gradebook.publish(entry.student, _) called
  }

  var summary = Summary {}, outages = Outages {}
  for entry in entries {
    invariant if outages.has_given_up or not outages.in_a_row.is_empty() {
      gradebook.publish failed _
    }

    invariant has_seemed_down()
      or (not outages.has_given_up and every cause in outages.in_a_row { cause is :server_error })

    outcome: Outcome = match entry.verdict {
      :skip(reason) => :skipped(reason)
      :change(change) if is_dry_run => :would_post(change)
      :change(_) if outages.has_given_up => :not_tried
      :change(change) => post(entry.student, change)
    }

    summary.tell(entry.student, outcome)
    outages.count(outcome)
  }

  summary
}

fn post(student: Str, change: Change) -> Outcome {
  gradebook.publish(student, change) catch failure { return :failed(failure) }
  :posted(change)
}

// All that the entry calls for has been accepted, or in a dry run has been worked out.
spec fn is_done(entry: Entry, is_dry_run: Bool) -> Bool {
  match entry.verdict {
    :skip(reason) => reason is not :held(_)
    :change(_) if is_dry_run => true
    :change(change) => (change.posts is :grade_only
        or Gradebook.post_comment(entry.student, change.mark.comment) returned :accepted)
      and (change.posts is :comment_only
        or Gradebook.post_grade(entry.student, change.mark.score) returned :accepted)
  }
}

spec fn has_seemed_down() -> Bool {
  any Gradebook.check_health returned health { health is not :up }
    or any gradebook.publish failed failure { failure.problem().cause is :outage }
}

// ## Telling the teacher

// `needing_attention` is the number of students who need the teacher's attention.
pub data Summary { needing_attention: Int = 0, is_report_lost: Bool = false }

// Carries on if the line can't be printed, since the students still need their grades.
fn Summary.tell(edit self, student: Str, outcome: Outcome) {
  if outcome.needs_attention() { @needing_attention += 1 }
  if @is_report_lost { return }
  io.write_stdout("{report.line(student, outcome)}\n") catch e {
    Log.line("can't print the report, so the run goes on without it: {e}")
    @is_report_lost = true
  }
}

// ## Knowing when to stop

// After this many students in a row, it's kinder to leave a failing learning system alone.
const max_outages_in_a_row = 3

// `in_a_row` has the causes of the latest posts that failed as they would in an outage.
type Outages { in_a_row: List<Cause> = [], has_given_up: Bool = false }

fn Outages.count(edit self, outcome: Outcome) {
  match outcome {
    :skipped(_) | :would_post(_) | :not_tried => {}
    :failed(failure) if failure.problem().cause is not :rejection =>
      @in_a_row.push(failure.problem().cause)
    :failed(_) | :posted(_) => @in_a_row.clear()
  }

  if @in_a_row.size == max_outages_in_a_row {
    @has_given_up = not can_go_on_after(@in_a_row)
    @in_a_row.clear()
  }
}

// Server errors may be those students' own, so the learning system is asked whether it's still up.
fn can_go_on_after(causes: [Cause]) -> Bool {
  causes.has(:server_error) and Gradebook.check_health() is :up
}
