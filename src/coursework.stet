// What the learning system knows about one assignment.
import json { Json }
import ./ids { StudentId }
import ./policy { Points }

pub data Assignment is Json { due_at: Moment, points_possible: Points }

pub data Extension is Json { student: StudentId, due_at: Moment }

pub data Comment is Json { author: Text, text: Text }

// `grade` is a float because other people set grades too, with any number of decimal places.
// `comments` has the oldest first.
pub data Submission is Json {
  student: StudentId,
  submitted_at: Moment?,
  grade: F64?,
  comments: List<Comment>,
}

pub fn Submission.has_grade(self, score: Points) -> Bool { @grade == F64(score) }

pub type Submissions = Map<StudentId, Submission>

pub data Coursework {
  assignment: Assignment,
  extensions: List<Extension>,
  submissions: Submissions,
}

pub data Deadline { at: Moment, is_extended: Bool }

// Returns the latest of the student's extensions, or the original deadline if they have none.
pub fn Coursework.deadline_for(self, student: Str) -> Deadline {
  claim result.is_extended == @extensions.any(extension => extension.student == student)
  claim if result.is_extended {
    any extension in @extensions {
      extension.student == student and extension.due_at == result.at
    }
  } else {
    result.at == @assignment.due_at
  }

  claim every extension in @extensions {
    if extension.student == student { extension.due_at <= result.at }
  }

  granted = @extensions.filter(extension => extension.student == student)
  match granted.max_by(extension => extension.due_at) {
    some(latest) => Deadline { at: latest.due_at, is_extended: true }
    none => Deadline { at: @assignment.due_at, is_extended: false }
  }
}
