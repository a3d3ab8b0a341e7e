// Fetches what a run needs from the learning system, before anything is posted.
import web
import ./failure { Failure }
import ./ids { AssignmentId }
import ./ledger { Ledger, ListedAssignment }
import ./lms
import ./policy { Policy }

// Returns the other assignments that this one shares free late days with, or none if it isn't
// listed.
pub fn fetch_others(school: lms.Client, late_policy: Policy) -> Ledger? {
  claim if fails { fails Failure.cannot_fetch(_) }
  claim if late_policy.free_late_days is some(terms)
      and any assignment in terms.assignments { assignment == school.assignment } {
    if succeeds {
      result is some(ledger)
        and ledger.terms == terms
        and were_fetched(
          ledger.assignments,
          school.course,
          terms.assignments.filter(assignment => assignment != school.assignment),
        )
    }
  } else {
    succeeds and result is none and web.Client.send never called
  }

  terms = try late_policy.free_late_days
  if not terms.assignments.any(assignment => assignment == school.assignment) { return none }
  others = terms.assignments.filter(assignment => assignment != school.assignment)
  Ledger { terms, assignments: fetch_listed(school.api, school.course, others) }
}

pub fn fetch_listed(
  api: web.Client,
  course: Str,
  wanted: [AssignmentId],
) -> List<ListedAssignment> {
  claim before web.Client.send(_, _, request) { request.method == "GET" }
  claim if succeeds { were_fetched(result, course, wanted) } else { fails Failure.cannot_fetch(_) }

  var fetched = List<ListedAssignment>()
  for id in wanted {
    source = lms.Client { api: copy api, course, assignment: id }
    submissions = source.fetch_submissions() catch e {
      fail Failure.cannot_fetch("can't fetch the submissions of {id}, so nothing was posted: {e}")
    }

    fetched.push(ListedAssignment { id, submissions })
  }

  fetched
}

// Each of the wanted assignments is there, with its own submissions.
spec fn were_fetched(fetched: [ListedAssignment], course: Str, wanted: [AssignmentId]) -> Bool {
  fetched.size == wanted.size and every at, assignment in fetched {
    assignment.id == wanted[at] and any lms.Client.fetch_submissions(source) returned submissions {
      source.course == course
        and source.assignment == assignment.id
        and identical(submissions, assignment.submissions)
    }
  }
}
