// A fake learning system, which fails the test if a call comes during a wait, or if a grade isn't
// the one that was announced last.
import json
import time
import server/scenarios { FakeResponse, PeerRequest, Peers }
import /src/coursework { Comment, Coursework, Extension, Submission }
import /src/samples { due, essay, handed_in }

pub const sign_in_page = "<html>Sign in</html>"

pub shared type School {
  pub course: Text = "bio",
  pub assignments: Map<Text, Coursework>,
  pub closed_to_comments: Text? = none,
  pub closed_to_grades: Text? = none,
  pub comment_receipt: FakeResponse = FakeResponse { status: 201 },
  pub delays: SaveDelays = SaveDelays {},
  queue: List<QueuedPost> = [],
  pub last_queued_at: Moment? = none,
  // Every post to these paths, such as "ann/grade", gets this reply, and isn't saved.
  pub broken_posts: Map<Text, FakeResponse> = Map(),
  pub posts: Int = 0,
  // The GETs that came after the first post.
  pub later_fetches: Int = 0,
  // After this many of those, the rest get this reply.
  pub broken_fetches: (Int, FakeResponse)? = none,
  pub slow_down: SlowDown? = none,
  pub calls: Int = 0,
  quiet_until: Moment = Moment.epoch(),
}

// A post that has a delay is answered with a 202, and saved that many seconds later.
pub data SaveDelays { comments: SaveDelay? = none, grades: SaveDelay? = none }
pub type SaveDelay = Int where 0 <= it <= 30

data QueuedPost { until: Moment, assignment: Text, student: Text, post: Post }
type Post = comment(Comment) | grade(F64)

// The call with this number, counting from 0, is asked to wait for 90 seconds.
pub data SlowDown { call: Int, status: Int = 429, wording: Wording = :seconds }

// A date may come with a Date header, from a clock that's ahead of the teacher's by this much.
pub type Wording = seconds | date | date_by_own_clock(ahead: Duration)

pub School is Peers {
  fn respond(edit self, request: PeerRequest) -> FakeResponse {
    // No call ever arrives during a wait.
    expect request.at >= @quiet_until

    @save_queued_posts(request.at)
    @calls += 1
    if @slow_down is some(slow_down) and slow_down.call == @calls - 1 {
      @quiet_until = Moment.from_seconds(request.at.seconds()) + 90s
      return FakeResponse { status: slow_down.status, headers: slow_down.headers(request.at) }
    }

    if request.header("authorization") != "Bearer placeholder-token" {
      return FakeResponse { status: 401 }
    }

    [method, "courses", course, "assignments", id, ..] = request.route
      else return FakeResponse { status: 404 }

    if course != @course or not @assignments.has(id) { return FakeResponse { status: 404 } }

    if method != "GET" {
      @posts += 1
      if @broken_posts.get(request.route[6..].join("/")) is some(reply) { return reply }
    } else if @posts > 0 {
      @later_fetches += 1
      if @broken_fetches is some((working, reply)) and @later_fetches > working { return reply }
    }

    edit work = @assignments[id]
    match (method, request.route[5..]) {
      ("GET", []) => FakeResponse { body: json.encode(work.assignment) }
      ("GET", ["extensions"]) => page_of(work.extensions, request)
      ("GET", ["submissions"]) => page_of(work.submissions.values(), request)
      ("POST", ["submissions", student, "comments"]) => {
        if @closed_to_comments == student { return FakeResponse { status: 422 } }
        comment = Comment { author: "teacher", text: request.text_at("text") }
        if @delays.comments is some(delay) {
          return @enqueue(request.at, delay, id, student, :comment(comment))
        }

        work.submissions[student].comments.push(comment)
        @comment_receipt
      }
      ("PUT", ["submissions", student, "grade"]) => {
        if @closed_to_grades == student { return FakeResponse { status: 422 } }
        edit submission = work.submissions[student]
        score = json.parse(request.body).at("score").float() catch _ {
          return FakeResponse { status: 400 }
        }

        // No grade ever arrives unless it's the one in the last comment that was accepted.
        var told = copy submission
        for queued in @queue {
          if queued.assignment == id and queued.student == student {
            queued.post.save_to(edit told)
          }
        }

        expect announced_grade(told) == score
        if @delays.grades is some(delay) {
          return @enqueue(request.at, delay, id, student, :grade(score))
        }

        submission.grade = score
        FakeResponse { status: 204 }
      }
      else => FakeResponse { status: 404 }
    }
  }
}

fn School.enqueue(
  edit self,
  now: Moment,
  delay: SaveDelay,
  assignment: Str,
  student: Str,
  post: Post,
) -> FakeResponse {
  @queue.push(QueuedPost { until: now + 1s * delay, assignment, student, post })
  @last_queued_at = now
  FakeResponse { status: 202, body: `{}` }
}

pub fn School.save_queued_posts(edit self, now: Moment) {
  for queued in @queue.filter(queued => queued.until <= now) {
    queued.post.save_to(edit @assignments[queued.assignment].submissions[queued.student])
  }

  @queue.retain(queued => queued.until > now)
}

fn Post.save_to(self, edit submission: Submission) {
  match self {
    :comment(comment) => submission.comments.push(comment)
    :grade(score) => submission.grade = score
  }
}

fn SlowDown.headers(self, now: Moment) -> List<(Text, Text)> {
  match @wording {
    :seconds => [("retry-after", "90")]
    :date => [("retry-after", time.format_http(now + 90s))]
    :date_by_own_clock(ahead) => [
      ("retry-after", time.format_http(now + ahead + 90s)),
      ("date", time.format_http(now + ahead)),
    ]
  }
}

pub fn teachers_comments(submission: Submission) -> List<Comment> {
  submission.comments.filter(comment => comment.author == "teacher")
}

// Returns the grade in the teacher's latest comment that gives one.
pub fn announced_grade(submission: Submission) -> F64? {
  announcements = teachers_comments(submission)
    .filter_map(comment => comment.text.strip_prefix("Grade after the late policy: "))
  (try announcements.last()).cut_text(" out of 100.").0.to_float()
}

// Lists come two items at a time.
fn page_of<T: json.Json>(items: [T], request: PeerRequest) -> FakeResponse {
  start = (request.query.get("cursor") else "0").to_int() else return FakeResponse { status: 400 }
  page = json.encode(items[start..].first_items(2))
  next = if start + 2 < items.size { json.quote("{start + 2}") } else { "null" }
  FakeResponse { body: "\{\"items\": {page}, \"next\": {next}\}" }
}

// Ann is inside the grace window, Bo is two days late, and Cy is one day past an extension.
pub fn usual_school() -> School {
  work = essay(
    [handed_in("ann", 10m), handed_in("bo", 26h), handed_in("cy", 241h)],
    [Extension { student: "cy", due_at: due + 240h }],
  )
  School { assignments: Map.of_pairs([("essay", work)]) }
}
