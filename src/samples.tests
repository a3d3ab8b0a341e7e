// An assignment and a policy that several modules' tests share.
import time
import ./coursework { Assignment, Coursework, Extension, Submission }
import ./ids { StudentId }
import ./policy { Policy }

pub const usual_policy = Policy {
  grace_minutes: 15,
  percent_per_day: 10,
  cap_percent: 25,
  cutoff_days: 7,
}

pub fn moment(text: Str) -> Moment { time.parse(text) else panic("that's a timestamp") }

pub const due: Moment = moment("2027-02-01T17:00:00Z")

// Returns an essay that's worth 100 points.
pub fn essay(submissions: [Submission], extensions: [Extension] = []) -> Coursework {
  Coursework {
    assignment: Assignment { due_at: due, points_possible: 100 },
    extensions,
    submissions: Map.of(submissions, submission => (submission.student, submission)),
  }
}

// Returns work that has no grade and no comments yet.
pub fn handed_in(student: StudentId, lateness: Duration) -> Submission {
  Submission { student, submitted_at: due + lateness, grade: none, comments: [] }
}
