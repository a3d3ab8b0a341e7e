// Counts the free late days that the syncer's comments record on a course's assignments.
import ./coursework { Submissions }
import ./history
import ./ids { StudentId }
import ./marking { Allowance }
import ./policy { Count, FreeLateDays }
import ./rules

// `assignments` are in the policy's order. A run that syncs an assignment leaves out that one's,
// since it works out those days afresh.
pub data Ledger { terms: FreeLateDays, assignments: List<ListedAssignment> }

pub data ListedAssignment { id: Text, submissions: Submissions }

pub fn ListedAssignment.days_recorded(self, student: Str) -> Count {
  claim result == rules.days_on(self, student)

  submission = @submissions.get(student) else return 0
  history.days_recorded(@submissions, submission)
}

pub fn Ledger.days_left(self, student: Str) -> Count {
  claim result == max(@terms.per_student - rules.days_in(self, student), 0)

  var left: Count = @terms.per_student
  for assignment in @assignments { left -= min(assignment.days_recorded(student), left) }
  left
}

pub fn Ledger.allowance(self, student: Str) -> Allowance {
  claim result.available == max(@terms.per_student - rules.days_in(self, student), 0)
  claim result.per_assignment == @terms.per_assignment

  Allowance { available: @days_left(student), per_assignment: @terms.per_assignment }
}

// Returns everyone who's in any assignment's submissions, in byte order.
pub fn Ledger.students(self) -> List<StudentId> {
  claim result.is_sorted()
  claim every assignment in @assignments {
    every student, _ in assignment.submissions { result.has(student) }
  }

  Set.of(@assignments.flat_map(assignment => assignment.submissions.keys())).keys().sorted()
}
