// Publishes one student's change: first the comment, and then the grade.
import ./plan { Change }
import ./policy { Points }
import ./replies { Problem }

// The learning system's two writes for one assignment, and a read that shows whether it's working.
// Its provider limits each attempt's time.
pub port Gradebook {
  post_comment(student: Str, text: Str) within forever -> accepted | failed(Problem)
  post_grade(student: Str, score: Points) within forever -> accepted | failed(Problem)
  check_health() within forever -> up | down
}

pub type NotPosted = comment(Problem) | grade(Problem)

pub table NotPosted.problem(self) -> Problem { :comment(problem) or :grade(problem) => problem }

const interrupted = Problem {
  reason: "the call was interrupted",
  cause: :outage,
  is_in_doubt: true,
}

pub fn publish(student: Str, change: Change) {
  claim before Gradebook.post_grade(graded, score) {
    graded == student
      and score == change.mark.score
      and (change.posts is :grade_only
        or Gradebook.post_comment(student, change.mark.comment) returned :accepted)
  }

  claim if succeeds and change.posts is not :comment_only {
    Gradebook.post_grade(student, change.mark.score) returned :accepted
  }

  claim if succeeds and change.posts is not :grade_only {
    Gradebook.post_comment(student, change.mark.comment) returned :accepted
  }

  claim Gradebook.post_comment.calls.size <= 1 and Gradebook.post_grade.calls.size <= 1

  // It only fails when a post wasn't accepted.
  claim if fails {
    any Gradebook.post_comment returned answer { answer is not :accepted }
      or any Gradebook.post_grade returned answer { answer is not :accepted }
  }

  if change.posts is not :grade_only {
    match Gradebook.post_comment(student, change.mark.comment) {
      :accepted => {}
      :failed(problem) => fail NotPosted.comment(problem)
      :timed_out | :canceled | :malformed => fail NotPosted.comment(interrupted)
    }
  }

  if change.posts is not :comment_only {
    match Gradebook.post_grade(student, change.mark.score) {
      :accepted => {}
      :failed(problem) => fail NotPosted.grade(problem)
      :timed_out | :canceled | :malformed => fail NotPosted.grade(interrupted)
    }
  }
}
