// These tests run a sync over simulated sockets, against a learning system that follows a script.
import client
import fake_net
import system
import test_peers { Step, with_peers }
import web
import ./lms
import ./pacing { Pace }
import ./samples { essay, handed_in, usual_policy }
import ./scores { RawScore, RawScores }
import ./settling { Settling }
import ./snapshot { Snapshot }

with fake_net,
  Stdout = system.FakeStdout.new(),
  Http = client.new_pool(),
  Pace = pacing.limiter(5),
  Gradebook = lms.Client {
    api: web.Client { site: web.site("http://lms:80") },
    course: "bio",
    assignment: "essay",
  }

type Answer =
  | status(Int)
  | reply(status: Int, content_type: Text, body: Text)
  | wait(status: Int, retry_after: Text)
  | wait_cut_off
  | success_cut_off
  | redirect(Int)
  | hang_up
  | silence

fn Answer.steps(self) -> List<Step> {
  match self {
    :status(status) => test_peers.response_steps(0, status, "")
    :reply(status, content_type, body) => {
      headers = "content-type: {content_type}\r\ncontent-length: {body.size}\r\nconnection: close"
      [
        test_peers.send(0, "HTTP/1.1 {status} OK\r\n{headers}\r\n\r\n{body}"),
        Step { action: :close },
      ]
    }
    :wait(status, retry_after) => {
      headers = "retry-after: {retry_after}\r\ncontent-length: 0\r\nconnection: close"
      [test_peers.send(0, "HTTP/1.1 {status} Wait\r\n{headers}\r\n\r\n"), Step { action: :close }]
    }
    :wait_cut_off => {
      start = "HTTP/1.1 429 Wait\r\nretry-after: 30\r\ncontent-length: 100\r\n\r\nSlow d"
      [test_peers.send(0, start), Step { action: :close }]
    }
    :success_cut_off => {
      start = "HTTP/1.1 201 Created\r\ncontent-length: 100\r\n\r\nSav"
      [test_peers.send(0, start), Step { action: :close }]
    }
    :redirect(status) => {
      headers = "location: /submissions/sign-in\r\ncontent-length: 0\r\nconnection: close"
      [test_peers.send(0, "HTTP/1.1 {status} Moved\r\n{headers}\r\n\r\n"), Step { action: :close }]
    }
    :hang_up => [Step { action: :reset }]
    :silence => []
  }
}

// `calls` has the end of each call's path, as in "ann/comments", or "essay" for the assignment.
data Transcript { calls: List<Text> = [], times_ms: List<Int> = [], needing_attention: Int? = none }

fn Transcript.gap_before(self, call: Int) -> Duration {
  1ms * (@times_ms[call] - @times_ms[call - 1])
}

// Syncs the students' essays, which are an hour late, and checks the order of the posts. Once the
// script runs out, every call is accepted.
fn sync_with(script: [Answer], students: [Text] = ["ann", "bo"]) -> Transcript {
  work = essay(students.map(student => handed_in(student, 1h)))
  raw_scores: RawScores = Map.of(students, student => (student, RawScore { points: 90 }))
  entries = plan.make(Snapshot { policy: usual_policy, scores: raw_scores, work })
  var transcript = Transcript {}
  outcome = with_peers(
    72h,
    [test_peers.Server { port: 80 }],
    [],
    (event, received) => {
      request = test_peers.read_http_message(edit received) else return []
      (_, some(rest)) = request.cut_text("/assignments/") else panic("every call is for the essay")
      answer = script.get(transcript.calls.size) else Answer.status(200)
      transcript.calls.push(rest.cut(' ').0.trim_prefix("essay/submissions/"))
      transcript.times_ms.push(event.at_ms)
      answer.steps()
    },
    () => run(entries, is_dry_run: false).needing_attention,
  )

  expect before Gradebook.post_grade(student, _) {
    Gradebook.post_comment(student, _) returned :accepted
  }

  expect outcome.unfinished_steps.is_empty()
  Transcript { ..transcript, needing_attention: outcome.result }
}

test "each comment is accepted before its grade is posted" {
  transcript = sync_with([])
  expect transcript.calls == ["ann/comments", "ann/grade", "bo/comments", "bo/grade"]
  expect Gradebook.post_grade("ann", 80) called and Gradebook.post_grade("bo", 80) called
  expect transcript.needing_attention == 0
}

test "a comment that's rejected or redirected gets no grade" {
  transcript = sync_with([:status(each(302, 303, 400, 403, 404, 409, 422))])
  expect transcript.calls == ["ann/comments", "bo/comments", "bo/grade"]
  expect transcript.needing_attention == 1
}

test "a redirect to a sign-in page isn't followed" {
  transcript = sync_with([:redirect(each(301, 302, 303, 307, 308))], ["ann"])
  expect transcript.calls == ["ann/comments"] and transcript.needing_attention == 1
}

test "a 2xx that's empty or holds any JSON accepts a post, whatever type it says it is" {
  deep = "[".repeat(200) + "]".repeat(200)
  body = each("", `{}`, "null", " 7\n", `{"id": 1, "id": 2}`, deep)
  status = each(200, 202)
  receipt = Answer.reply(status, "text/html", body)
  transcript = sync_with([receipt, receipt], ["ann"])
  expect transcript.calls == ["ann/comments", "ann/grade"] and transcript.needing_attention == 0
  expect Settling.hold_for.calls.map(call => call.args.duration)
    == if status == 202 { [30s, 30s] } else { List<Duration>() }
}

fn each_unreadable_2xx() -> Answer {
  body = each("<html>Sign in</html>", "OK", " ", `{"id": 1`, `{} <html>`)
  each(Answer.success_cut_off, :reply(200, "application/json", body))
}

test "after any other 2xx, a comment is in doubt, isn't sent again and gets no grade" {
  transcript = sync_with([each_unreadable_2xx()])
  expect transcript.calls == ["ann/comments", "bo/comments", "bo/grade"]
  expect Gradebook.post_comment.calls[0].result is some(:failed(problem)) and problem.is_in_doubt
  expect Settling.hold_for(30s) called and transcript.needing_attention == 1
}

test "after any other 2xx, a grade is in doubt and isn't sent again" {
  transcript = sync_with([:status(201), each_unreadable_2xx()])
  expect transcript.calls == ["ann/comments", "ann/grade", "bo/comments", "bo/grade"]
  expect Gradebook.post_grade.calls[0].result is some(:failed(problem)) and problem.is_in_doubt
  expect Settling.hold_for(30s) called and transcript.needing_attention == 1
}

test "a grade that's rejected needs attention" {
  transcript = sync_with([:status(201), :status(each(400, 403, 404, 409, 422))])
  expect transcript.calls == ["ann/comments", "ann/grade", "bo/comments", "bo/grade"]
  expect transcript.needing_attention == 1
}

test "a comment that may have been saved gets no grade, and isn't sent again" {
  transcript = sync_with([each(Answer.hang_up, :silence, :status(500), :status(504))])
  expect transcript.calls == ["ann/comments", "bo/comments", "bo/grade"]
  expect Gradebook.post_comment.calls[0].result is some(:failed(problem)) and problem.is_in_doubt
  expect transcript.needing_attention == 1
}

test "a grade that may have been saved is sent again" {
  transcript =
    sync_with([:status(201), each(Answer.hang_up, :silence, :status(each(302, 303, 500)))])
  expect transcript.calls == ["ann/comments", "ann/grade", "ann/grade", "bo/comments", "bo/grade"]
  expect transcript.needing_attention == 0
}

test "a grade that may have been saved is still in doubt when its retry is refused" {
  script: List<Answer> = [:status(201), each(Answer.hang_up, :silence, :status(500))]
  _ = sync_with(script + List.filled(5, Answer.status(each(401, 409, 429))), ["ann"])
  expect Gradebook.post_grade.calls[0].result is some(:failed(problem)) and problem.is_in_doubt
}

test "a comment whose reply breaks off is in doubt, so the run has to stay for it" {
  expect sync_with([:success_cut_off], ["ann"]).calls == ["ann/comments"]
  expect Gradebook.post_comment.calls[0].result is some(:failed(problem)) and problem.is_in_doubt
  expect Settling.hold_for(30s) called
}

test "a call is tried again once the wait that was asked for is over" {
  seconds = each(30, 100_000)
  transcript = sync_with([:wait(each(429, 503), "{seconds}")])
  expect transcript.calls
    == ["ann/comments", "ann/comments", "ann/grade", "bo/comments", "bo/grade"]
  expect 1s * seconds <= transcript.gap_before(1) < 1s * (seconds + 1)
  expect transcript.needing_attention == 0
}

test "a wait also holds back the next call, when this one isn't tried again" {
  transcript = sync_with([:wait(each(201, 403, 500), "30")])
  expect transcript.calls[1] != "ann/comments" and transcript.gap_before(1) >= 30s
}

test "a wait is kept even if the rest of its reply never comes" {
  expect sync_with([:wait_cut_off]).gap_before(1) >= 30s
}

test "a wait that's too long for any clock isn't taken for no wait" {
  endless = each("99999999999999999999999", "Fri, 31 Dec 9999 23:59:59 GMT")
  transcript = sync_with([:wait(429, endless)])
  expect transcript.calls == ["ann/comments"]
}

test "a slow-down that gives no usable time doubles the wait at each try" {
  busy = each(Answer.status(429), :wait(429, "0"), :wait(429, "soon"))
  transcript = sync_with([busy, busy, busy])
  expect [1, 2, 3].map(call => transcript.gap_before(call).seconds()) == [1, 2, 4]
  expect transcript.needing_attention == 0
}

const five_students: List<Text> = ["ann", "bo", "cy", "di", "ed"]

test "a learning system that keeps failing is left alone after three students" {
  (status, tries_each, fetches) = each((429, 6, 0), (500, 1, 6), (401, 1, 0))
  transcript = sync_with(List.filled(100, Answer.status(status)), five_students)
  expect transcript.calls[3 * tries_each - 1] == "cy/comments"
  expect transcript.calls[3 * tries_each..] == List.filled(fetches, "essay")
  expect transcript.needing_attention == 5
}

const assignment = `{"due_at": "2030-01-01T00:00:00Z", "points_possible": 50}`

test "the further fetch keeps every wait and is retried, and grades still go by the first" {
  errors: List<Answer> = [:status(500), :status(500), :wait(500, "40")]
  fetches: List<Answer> = [:wait(429, "50"), :reply(200, "application/json", assignment)]
  transcript = sync_with(errors + fetches, five_students)
  expect transcript.calls[3..7] == ["essay", "essay", "di/comments", "di/grade"]
  expect transcript.gap_before(3) >= 40s and transcript.gap_before(4) >= 50s
  expect Gradebook.post_grade("di", 80) called and transcript.needing_attention == 3
}

test "only a post's last try can call for the further fetch" {
  (first, last) = each((500, 401), (429, 500))
  anns: List<Answer> = [:status(201)] + List.filled(5, Answer.status(first)) + [:status(last)]
  transcript = sync_with(anns + [:status(401), :status(401)], five_students)
  expect transcript.calls[8] == "cy/comments" and transcript.calls.has("essay") == (last == 500)
}

test "a 2xx that accepts nothing counts toward the three failures, as a refused token does" {
  unreadable = each_unreadable_2xx()
  transcript = sync_with([unreadable, :status(401), unreadable], five_students)
  expect transcript.calls.last() == "cy/comments" and transcript.needing_attention == 5
}

test "a success between failures keeps the run going" {
  script: [Answer] = [:status(500), :status(500), :status(201), :status(200), :status(500)]
  transcript = sync_with(script, five_students)
  expect transcript.calls.last() == "ed/grade" and transcript.needing_attention == 3
}

test "rejected comments never stop the run" {
  transcript = sync_with(List.filled(4, Answer.status(422)), five_students)
  expect transcript.calls.last() == "ed/grade" and transcript.needing_attention == 4
}
