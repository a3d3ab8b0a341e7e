// What earlier runs told a student, which only the syncer's comments on their submission record.
import ./coursework { Submission, Submissions }
import ./feedback
import ./marking { Mark }
import ./policy { Count }
import ./rules

// Returns the syncer's latest comment. A student or a classmate who quotes it doesn't count.
pub fn latest(class: Submissions, submission: Submission) -> Str? {
  comment = try submission.comments.last_where(comment => {
    // A fetched class lists the submission's own student too, but nothing here says that `class`
    // does. The first test keeps a student from writing their own record, whatever it holds.
    is_by_student = comment.author == submission.student or class.has(comment.author)
    not is_by_student and feedback.is_from_syncer(comment.text)
  })

  comment.text
}

// Returns the free days that the syncer's latest comment says were used, or 0 if none does.
pub fn days_recorded(class: Submissions, submission: Submission) -> Count {
  claim result == rules.days_recorded(class, submission)

  comment = latest(class, submission) else return 0
  feedback.day_record(comment)?.used else 0
}

// Returns true if `told` is the mark's comment, or only differs from it in the free days left.
pub fn stands_for(told: Str, mark: Mark) -> Bool {
  claim if mark.record is none { result == (told == mark.comment) }
  claim if result and mark.record is some(record) {
    feedback.day_record(told) is some(earlier)
      and earlier.used == record.used
      and feedback.ends_with_record(told, earlier)
      and told.trim_suffix(feedback.describe_record(earlier))
        == mark.comment.trim_suffix(feedback.describe_record(record))
  }

  record = mark.record else return told == mark.comment
  earlier = feedback.day_record(told) else return false
  explanation = told.strip_suffix(feedback.describe_record(earlier)) else return false
  earlier.used == record.used
    and mark.comment.strip_suffix(feedback.describe_record(record)) == explanation
}
