// Sets up a class in the fake learning system, and looks at what it holds after a run.
import server/scenarios { Peers }
import /src/coursework { Comment, Extension, Submission }
import /src/ids { StudentId }
import /src/samples { due, essay, handed_in, moment }
import ./school { usual_school }

with scenarios, Peers = usual_school()

pub const new_year = "2027-01-01T12:00:00Z"

// Adds or replaces an assignment, which these students handed in at these times.
pub fn start_class(due_at: Str, times: [(Str, Str)], assignment: Str = "essay") {
  var work = essay(times.map(((student, at)) => handed_in(student, moment(at) - due)))
  work.assignment.due_at = moment(due_at)
  Peers.assignments[assignment] = work
}

pub fn extend(student: StudentId, due_at: Str, assignment: Str = "essay") {
  Peers.assignments[assignment].extensions.push(Extension { student, due_at: moment(due_at) })
}

pub fn resubmit(student: Str, at: Str, assignment: Str = "essay") {
  Peers.assignments[assignment].submissions[student].submitted_at = moment(at)
}

pub fn add_comment(student: Str, comment: Comment, assignment: Str = "essay") {
  Peers.assignments[assignment].submissions[student].comments.push(comment)
}

pub fn submission_of(student: Str, assignment: Str = "essay") -> Submission {
  Peers.assignments[assignment].submissions[student]
}

pub fn latest_comment(student: Str, assignment: Str = "essay") -> Text {
  submission_of(student, assignment).comments.last()?.text else ""
}

pub fn grades(assignment: Str = "essay") -> List<F64?> {
  Peers.assignments[assignment].submissions.values().map(submission => submission.grade)
}

pub fn comment_counts(assignment: Str = "essay") -> List<Int> {
  Peers.assignments[assignment].submissions.values().map(submission => submission.comments.size)
}
