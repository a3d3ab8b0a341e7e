import ./pacing { Pace }
import ./samples { due }

with Pace = pacing.limiter(1000)

const root = "https://school.example/courses/bio%20101/assignments/essay"

const assignment =
  `{"due_at": "2027-02-01T12:00:00-05:00", "points_possible": 100, "title": "Essay"}`

const no_items = `{"items": []}`

fn fetch_from(edit http: web.FakeHttp) -> Coursework {
  api = web.Client { site: web.site("https://school.example") }
  with Http = edit http {
    Client { api, course: "bio 101", assignment: "essay" }.fetch()
  }
}

fn replying(bodies: [Str]) -> web.FakeHttp {
  web.FakeHttp { replies: bodies.map(body => web.reply(200, body)) }
}

fn fetch_error(bodies: [Str]) -> Text {
  var http = replying(bodies)
  _ = fetch_from(edit http) catch e { return e.operator_message() }
  "no error"
}

test "every page of each list is read" {
  var http = replying([
    assignment,
    `{"items": [], "next": "a&b"}`,
    `{"items": [{"student": "ann", "due_at": "2027-02-03T17:00:00Z"}], "next": null}`,
    `{"items": [{"student": "ann", "submitted_at": null, "comments": []}], "next": "2"}`,
    `{"items": [{"student": "bo", "grade": 66.667, "comments": [{"author": "t", "text": "Hi"}]}]}`,
  ])
  work = fetch_from(edit http)
  expect work.assignment == Assignment { due_at: due, points_possible: 100 }
  expect work.extensions == [Extension { student: "ann", due_at: due + 48h }]
  expect work.submissions.keys() == ["ann", "bo"]
  expect http.sent.map(request => request.url) == [
    "{root}",
    "{root}/extensions",
    "{root}/extensions?cursor=a%26b",
    "{root}/submissions",
    "{root}/submissions?cursor=2",
  ]
}

test "extensions that can't be read aren't taken for none" {
  damaged = each("", "<html>", `{}`, `{"items": null}`, `{"items": [{"student": "ann"}]}`)
  expect fetch_error([assignment, damaged, no_items]) != "no error"
}

test "pages that go in a circle are refused" {
  again = `{"items": [], "next": "2"}`
  expect fetch_error([assignment, again, again]).contains("go in a circle")
}

test "two submissions from one student are refused" {
  ann = `{"student": "ann", "comments": []}`
  expect fetch_error([assignment, no_items, "\{\"items\": [{ann}, {ann}]\}"]).contains("ann twice")
}
