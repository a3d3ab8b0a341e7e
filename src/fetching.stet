// Fetches what a run needs from the learning system, before anything is posted.
import web
import ./failure { Failure }
import ./ids { AssignmentId }
import ./ledger { Ledger, ListedAssignment }
import ./lms
import ./policy { Policy }
import ./scores { RawScores }
import ./snapshot { Snapshot }

pub fn fetch_snapshot(
  school: lms.Client,
  take late_policy: Policy,
  take raw_scores: RawScores,
) -> Snapshot {
  claim before web.Client.send(_, _, request) { request.method == "GET" }

  // The free days are those that this policy gives this assignment.
  claim before fetch_others(source, given) { identical(source, school) and given == late_policy }
  claim if succeeds {
    result.policy == late_policy
      and identical(result.scores, raw_scores)
      and last lms.Client.fetch(source) returned work
      and identical(source, school)
      and identical(result.work, work)
      and last fetch_others returned others
      and identical(result.others, others)
  } else {
    fails Failure.cannot_fetch(_)
  }

  work = school.fetch() catch e {
    fail Failure.cannot_fetch("can't fetch the assignment, so nothing was posted: {e}")
  }

  others = fetch_others(school, late_policy)
  Snapshot { policy: late_policy, scores: raw_scores, work, others }
}

// Returns the other assignments that this one shares free late days with, or none if it isn't
// listed.
fn fetch_others(school: lms.Client, late_policy: Policy) -> Ledger? {
  claim if fails { fails Failure.cannot_fetch(_) }
  claim if late_policy.free_late_days is some(terms)
      and any assignment in terms.assignments { assignment == school.assignment } {
    if succeeds {
      result is some(ledger)
        and ledger.terms == terms
        and were_fetched(
          ledger.assignments,
          school.course,
          terms.assignments.filter(assignment => assignment != school.assignment),
        )
    }
  } else {
    succeeds and result is none and web.Client.send never called
  }

  terms = try late_policy.free_late_days
  if not terms.assignments.any(assignment => assignment == school.assignment) { return none }
  others = terms.assignments.filter(assignment => assignment != school.assignment)
  Ledger { terms, assignments: fetch_listed(school.api, school.course, others) }
}

pub fn fetch_listed(
  api: web.Client,
  course: Str,
  wanted: [AssignmentId],
) -> List<ListedAssignment> {
  claim before web.Client.send(_, _, request) { request.method == "GET" }
  claim if succeeds { were_fetched(result, course, wanted) } else { fails Failure.cannot_fetch(_) }

  var fetched = List<ListedAssignment>()
  for id in wanted {
    source = lms.Client { api: copy api, course, assignment: id }
    submissions = source.fetch_submissions() catch e {
      fail Failure.cannot_fetch("can't fetch the submissions of {id}, so nothing was posted: {e}")
    }

    fetched.push(ListedAssignment { id, submissions })
  }

  fetched
}

// Each of the wanted assignments is there, with its own submissions.
spec fn were_fetched(fetched: [ListedAssignment], course: Str, wanted: [AssignmentId]) -> Bool {
  fetched.size == wanted.size and every at, assignment in fetched {
    assignment.id == wanted[at] and any lms.Client.fetch_submissions(source) returned submissions {
      source.course == course
        and source.assignment == assignment.id
        and identical(submissions, assignment.submissions)
    }
  }
}
