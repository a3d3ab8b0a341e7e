// The learning system's HTTP API, which README.md describes.
import error
import json { Json }
import rate_limit
import web
import ./coursework { Assignment, Coursework, Extension, Submission, Submissions }
import ./gradebook { Gradebook }
import ./pacing
import ./policy { Points }
import ./replies { Problem }
import ./rules

// A client for one assignment.
pub data Client { api: web.Client, course: Text, assignment: Text }

// `items` has no default, so that a reply in some other shape can't pass for "no extensions".
data Page<T> { items: List<T>, next: Text? }
Page<T: Json> is Json

data NewComment is Json { text: Text }
data NewGrade is Json { score: Points }

pub Client is Gradebook {
  fn post_comment(self, student: Str, text: Str) -> Gradebook.post_comment {
    claim (result is :accepted) == was_accepted()
    claim if result is :failed(problem) { tells_of_any_doubt(problem) }

    // It's one POST, which pacing.send never repeats if it may have been saved.
    claim pacing.send.calls.size <= 1
    claim before web.Client.send(_, _, request) { request.method == "POST" }

    body = json.encode(NewComment { text })
    problem = @write("POST", "{@root()}/submissions/{student}/comments", body) else return :accepted
    :failed(problem)
  }

  fn post_grade(self, student: Str, score: Points) -> Gradebook.post_grade {
    claim (result is :accepted) == was_accepted()
    claim if result is :failed(problem) { tells_of_any_doubt(problem) }
    claim pacing.send.calls.size <= 1

    body = json.encode(NewGrade { score })
    problem = @write("PUT", "{@root()}/submissions/{student}/grade", body) else return :accepted
    :failed(problem)
  }

  fn check_health(self) -> Gradebook.check_health {
    claim before web.Client.send(_, _, request) { request.method == "GET" }

    _ = @fetch_assignment() catch e {
      Log.line("can't fetch the assignment again: {e}")
      return :down
    }

    :up
  }
}

spec fn was_accepted() -> Bool { last web.Client.send returned sent and rules.accepts(sent) }

// The teacher is told that a post wasn't accepted just when none of its tries can have been saved.
spec fn tells_of_any_doubt(problem: Problem) -> Bool {
  problem.is_in_doubt == (any web.Client.send returned sent { not sent.shows_not_done() })
}

pub fn Client.fetch(self) -> Coursework {
  claim before web.Client.send(_, _, request) { request.method == "GET" }

  // Each submission is filed under the student who made it.
  claim if succeeds {
    every student, submission in result.submissions { submission.student == student }
  }

  assignment = @fetch_assignment()
  extensions = @list<Extension>("{@root()}/extensions")
  Coursework { assignment, extensions, submissions: @fetch_submissions() }
}

pub fn Client.fetch_submissions(self) -> Submissions {
  claim before web.Client.send(_, _, request) { request.method == "GET" }
  claim if succeeds {
    every student, submission in result { submission.student == student }
  }

  var submissions = Submissions()
  for submission in @list<Submission>("{@root()}/submissions") {
    if submissions.has(submission.student) {
      fail error.other("the learning system lists {submission.student} twice")
    }

    submissions[submission.student] = submission
  }

  submissions
}

fn Client.fetch_assignment(self) -> Assignment { @get(@root()).parse_json<Assignment>() }

fn Client.root(self) -> Url { "/courses/{@course}/assignments/{@assignment}" }

// Returns the items of every page.
fn Client.list<T: Json + Owned>(self, first_page: Url) -> List<T> {
  var items = List<T>(), cursors = Set<Text>(), path = first_page
  loop {
    page = @get(path).parse_json<Page<T>>()
    items.append(take page.items)
    cursor = page.next else return items
    if cursors.has(cursor) {
      fail error.other("the learning system's pages go in a circle")
    }

    cursors.add(cursor)
    path = "{first_page}?cursor={cursor}"
  }
}

fn Client.get(self, path: Url) -> web.Response {
  request = web.Request { truncate_body: true }
  pacing.send(@api, path, request).latest.require_success(request)
}

// Returns none if the write was accepted.
fn Client.write(self, method: Str, path: Url, body: Str) -> Problem? {
  proved require method == "POST" or method == "PUT"
  claim (result is none) == was_accepted()
  claim if result is some(problem) { tells_of_any_doubt(problem) }

  // A 2xx that accepts nothing leaves the write in doubt, and the next will probably get the same.
  claim if result is some(problem) and last web.Client.send returned sent and rules.is_2xx(sent) {
    problem.is_in_doubt and problem.cause is :outage
  }

  // A 500 is never taken as proof that the learning system is down. A turn is only refused to a
  // task that's canceled or out of time, which can make no further call.
  claim if result is some(problem)
      and last web.Client.send returned sent
      and sent.status() == 500
      and rate_limit.wait_for_turn never failed {
    problem.cause is :server_error
  }

  request = web.Request { method, body: :json(body), truncate_body: true }
  attempts = pacing.send(@api, path, request)
  replies.problem_with(request, attempts.latest, attempts.may_be_done)
}
