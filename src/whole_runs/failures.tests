// Runs whose calls or output fail. The fake checks at every grade that the latest comment
// announces it.
import tasks
import server/scenarios {
  Behavior, FakeResponse, Peers, checkpoint, run_command, set_peer, set_peer_behavior,
  start_command, wait,
}
import /src/samples { essay, handed_in }
import ./helpers/classes { comment_counts, grades, new_year, start_class, submission_of }
import ./helpers/running { arguments, arguments_for, balances, with_school, write_scores }
import ./helpers/school { sign_in_page, usual_school }
import ./helpers/term { with_term }

with scenarios, Peers = usual_school()

test "whatever fails, the next run finishes, and nobody gets a comment twice" {
  with_school(() => {
    first = simulate(() => run_command(arguments))
    if first.exit_code == 0 { expect grades() == [90.0, 70.0, 80.0] }

    expect run_command(arguments).exit_code == 0
    expect grades() == [90.0, 70.0, 80.0] and comment_counts() == [1, 1, 1]
  })
}

test "whatever fails, a change that's taken back leaves the right grade and comment" {
  with_school(() => {
    write_scores("bo,90")
    expect run_command(arguments).exit_code == 0
    write_scores("bo,50")
    interrupted = simulate(() => run_command(arguments))

    // A run that's killed can't wait for its last write, and no later run can see that it's coming.
    if interrupted.exit_code == 128 + 9 { wait(30s) }

    write_scores("bo,90")
    expect run_command(arguments).exit_code == 0
    wait(1m)
    bo = submission_of("bo")
    expect bo.grade == 70.0
    expect bo.comments.last() is some(comment) and comment.text.contains(": 70 out of 100.")
  })
}

test "two runs at once, against a flaky learning system, leave the right grades" {
  with_school(() => {
    set_peer("lms", :flaky(30))
    _ = simulate(only: [], () => tasks.map_index(2, _ => run_command(arguments)))

    set_peer("lms", :ok)
    expect run_command(arguments).exit_code == 0
    expect grades() == [90.0, 70.0, 80.0] and comment_counts().all(count => 1 <= count <= 2)
  })
}

test "a token that's refused is reported, and never printed" {
  with_school(() => {
    run = run_command("LMS_TOKEN=expired-token {arguments}")
    expect run.exit_code == 3 and run.stdout == ""
    expect run.stderr.contains("401") and not run.stderr.contains("expired-token")
  })
}

test "submissions that can't be fetched or read are never taken to record nothing" {
  with_term(() => {
    command = each(arguments_for("essay1"), "{arguments_for("essay1")} --dry-run", balances)
    ann = `{"student": "ann", "comments": []}`
    (status, body, tries) = each(
      (500, "", 6),
      (200, sign_in_page, 1),
      (200, `{"items": [{"student": "ann"}]}`, 1),
      (200, "\{\"items\": [{ann}, {ann}]\}", 1),
    )
    path = "/courses/bio/assignments/essay3/submissions"
    set_peer_behavior("lms", Behavior { path, response: :status(status), body })
    since = checkpoint()
    run = run_command(command)
    expect run.exit_code == 3 and run.stdout == "" and run.stderr.contains("essay3")
    expect since.outgoing_calls("GET {path}").size == tries and Peers.posts == 0
  })
}

test "a sign-in page doesn't accept a comment, but a 202 with JSON does" {
  with_school(() => {
    start_class(new_year, [("ann", "2027-01-02T13:00:00Z"), ("bo", "2027-01-02T13:00:00Z")])
    write_scores("ann,90\nbo,87.5")
    Peers.comment_receipt = FakeResponse { status: 202, body: `{}` }
    ann = "/courses/bio/assignments/essay/submissions/ann"
    path = "{ann}/comments"
    set_peer_behavior("lms", Behavior { path, response: :status(200), body: sign_in_page })
    since = checkpoint()
    run = run_command(arguments)
    expect run.stdout.lines()[0]
      == "ann: NOT POSTED: the comment wasn't confirmed (answered 200, but not with JSON)"
    expect since.outgoing_calls("POST {ann}").size == 1
    expect since.outgoing_calls("PUT {ann}").is_empty() and grades() == [none, 67.5]
    expect run.exit_code == 1 and 30_000 <= checkpoint().at - since.at < 35_000

    set_peer_behavior("lms", Behavior { path })
    rerun = run_command(arguments)
    expect rerun.exit_code == 0
    expect rerun.stdout == "ann: posted a comment and the grade 70\nbo: unchanged\n"
    expect rerun.stderr.starts_with("waiting ") and rerun.stderr.lines().size == 1
    expect grades() == [70.0, 67.5] and comment_counts() == [1, 1]
  })
}

// As after `| head`, or when the teacher quits a pager.
test "a run whose output is closed still posts every grade, and says that its report was lost" {
  with_school(() => {
    process = start_command(arguments)
    process.close_output()
    exit_code = process.wait_for_exit(1m)
    expect grades() == [90.0, 70.0, 80.0] and comment_counts() == [1, 1, 1]
    expect exit_code == 4 and process.stderr().count("can't print") == 1
  })
}

// ## Three failures in a row

test "a run whose every post gets a sign-in page stops after three students, with none posted" {
  with_school(() => {
    Peers.assignments["essay"] =
      essay(["ann", "bo", "cy", "di"].map(student => handed_in(student, 0s)))
    write_scores("ann,90\nbo,90\ncy,90\ndi,90")
    path = "/courses/bio/assignments/essay/submissions/"
    set_peer_behavior("lms", Behavior { path, response: :status(200), body: sign_in_page })
    run = run_command(arguments)
    expect run.exit_code == 1
    expect run.stdout.count("NOT POSTED: the comment wasn't confirmed") == 3
    expect run.stdout.contains("di: NOT POSTED: not tried")
  })
}

// Five students are two days late, and the first three's comments always get this status.
fn start_class_with_three_failing(status: Int) {
  students: [Str] = ["ann", "bo", "cy", "di", "ed"]
  start_class(new_year, students.map(student => (student, "2027-01-02T13:00:00Z")))
  write_scores(students.map(student => "{student},90").join("\n"))
  for student in students[..3] {
    Peers.broken_posts["{student}/comments"] = FakeResponse { status }
  }
}

test "three students who always get a 500 don't keep the others from their grades" {
  with_school(() => {
    start_class_with_three_failing(500)
    expect run_command(arguments).exit_code == 1
    expect grades() == [none, none, none, 70.0, 70.0] and comment_counts() == [0, 0, 0, 1, 1]
    expect Peers.later_fetches == 1
  })
}

test "the rest aren't tried if the assignment can't be fetched again, or after a refused token" {
  with_school(() => {
    (status, fetch_reply, fetches) = each(
      (500, FakeResponse { status: 500 }, 6),
      (500, FakeResponse { body: sign_in_page }, 1),
      (401, FakeResponse { status: 500 }, 0),
    )
    start_class_with_three_failing(status)
    Peers.broken_fetches = (0, fetch_reply)
    run = run_command(arguments)
    expect run.exit_code == 1 and Peers.posts == 3 and Peers.later_fetches == fetches
    expect run.stdout.contains("di: NOT POSTED: not tried")
    expect run.stdout.contains("ed: NOT POSTED: not tried")
  })
}

// What a reply says of the learning system, in README.md's and NOTES.md's terms.
type Sign = working | failing | unclear

table Trouble           | status: Int | asks_for_wait: Bool | sign: Sign {
  rejected              | 422         | false               | :working
  error                 | 500         | false               | :unclear
  error_with_wait       | 500         | true                | :unclear
  bad_gateway           | 502         | false               | :unclear
  unavailable           | 503         | false               | :unclear
  full_with_wait        | 507         | true                | :unclear
  unavailable_with_wait | 503         | true                | :failing
  too_many_calls        | 429         | false               | :failing
  refused_token         | 401         | false               | :failing
  sign_in               | 200         | false               | :failing
  no_reply              | 0           | false               | :failing
}

fn Trouble.reply(self) -> FakeResponse {
  headers: List<(Text, Text)> = if @asks_for_wait { [("retry-after", "2")] } else { [] }
  FakeResponse { status: @status, headers, body: sign_in_page }
}

type Fate = accepted | already_graded | comment_gets(Trouble) | grade_gets(Trouble)
type Fates = List<Fate> where it.size <= 10
type WorkingFetches = Int where 0 <= it <= 3

test "a run goes on past any three failures that a fetch shows aren't an outage, and no others" (
  fates: Fates,
  working_fetches: WorkingFetches,
) {
  with_school(() => {
    students = List.filled_by(fates.size, number => "s{number}")
    Peers.assignments["essay"] = essay(students.map(student => handed_in(student, 0s)))
    write_scores(students.map(student => "{student},90").join("\n"))
    Peers.broken_fetches = (working_fetches, FakeResponse { status: 404 })
    for number, fate in fates {
      student = students[number]
      match fate {
        :accepted => {}
        :already_graded => Peers.assignments["essay"].submissions[student].grade = 90.0
        :comment_gets(trouble) => Peers.broken_posts["{student}/comments"] = trouble.reply()
        :grade_gets(trouble) => Peers.broken_posts["{student}/grade"] = trouble.reply()
      }
    }

    run = run_command(arguments)

    var signs = List<Sign>(), fetches = 0, is_stopped = false
    for number, fate in fates {
      if fate is :already_graded { continue }
      expect run.stdout.lines()[number].contains("not tried") == is_stopped
      expect (grades()[number] == 90.0) == (fate is :accepted and not is_stopped)
      if is_stopped { continue }

      if fate is :comment_gets(trouble) | :grade_gets(trouble) and trouble.sign != :working {
        signs.push(trouble.sign)
      } else {
        signs.clear()
      }

      if signs.size == 3 {
        if signs.has(:unclear) { fetches += 1 }
        is_stopped = not signs.has(:unclear) or fetches > working_fetches
        signs.clear()
      }
    }

    expect Peers.later_fetches == fetches
    expect run.exit_code
      == if fates.all(fate => fate is :accepted | :already_graded) { 0 } else { 1 }
  })
}
