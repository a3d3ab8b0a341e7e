// How fast a run makes its calls, and how long it stays before it exits.
import server/scenarios {
  Behavior, FakeResponse, PeerResponse, Peers, checkpoint, run_command, set_peer_behavior,
  start_command, wait,
}
import ./helpers/classes { comment_counts, grades, submission_of }
import ./helpers/running { arguments, arguments_for, balances, run_on, with_school, write_scores }
import ./helpers/school { SaveDelays, SlowDown, Wording, announced_grade, usual_school }
import ./helpers/term { expect_balances, with_term }

with scenarios, Peers = usual_school()

// ## The rate, and slow-downs

test "calls keep to the rate, which is 5 a second by default, and make full use of it" {
  with_school(() => {
    (option, rate) = each(("", 5), ("--rate 2", 2), ("--rate 7", 7))
    since = checkpoint()
    expect run_command("{arguments} {option}").exit_code == 0
    calls = since.outgoing_calls("")
    expect calls.size == 10 and calls[rate - 1].at - calls[0].at < 1000
    for i in rate..calls.size { expect 1000 <= calls[i].at - calls[i - rate].at < 1200 }
  })
}

// A run makes four calls to fetch, and then six to post.
test "a wait is kept at any call, in seconds or as a date, even if the clocks differ" {
  with_school(() => {
    wording = each(Wording.seconds, :date, :date_by_own_clock(-1h), :date_by_own_clock(1h))
    Peers.slow_down = SlowDown { call: each(0..10), status: each(429, 503), wording }
    since = checkpoint()
    expect run_command(arguments).exit_code == 0
    expect 89_000 <= checkpoint().at - since.at < 95_000
    expect Peers.calls == 11 and grades() == [90.0, 70.0, 80.0] and comment_counts() == [1, 1, 1]
  })
}

test "a wait that's asked of a run's last call holds back the next run" {
  with_school(() => {
    (call, exit_code) = each((0, 3), (9, 1))
    Peers.slow_down = SlowDown { call, status: 403 }
    expect run_command(arguments).exit_code == exit_code
    expect run_command(arguments).exit_code == 0
  })
}

test "a fetch that keeps being told to slow down gives up, and nothing is posted" {
  with_school(() => {
    path = "/courses/bio/assignments/essay/extensions"
    set_peer_behavior("lms", Behavior { path, response: :status(429) })
    since = checkpoint()
    expect run_command(arguments).exit_code == 3
    expect since.outgoing_calls("GET {path}").size == 6 and comment_counts() == [0, 0, 0]
  })
}

test "the other assignments' submissions are fetched at the rate, and a wait there is kept" {
  with_term(() => {
    (command, fetches) = each(("{arguments_for("essay1")} --dry-run", 5), (balances, 3))
    Peers.slow_down = SlowDown { call: fetches - 1 }
    since = checkpoint()
    expect run_command("{command} --rate 1").exit_code == 0
    calls = since.outgoing_calls("")
    expect calls.size == fetches + 1
    for i in 1..calls.size { expect calls[i].at - calls[i - 1].at >= 1000 }
  })
}

// ## Posts that may be saved late

test "a write that's saved late can't undo the next run" {
  with_school(() => {
    write_scores("bo,90")
    expect run_command(arguments).exit_code == 0

    path = "/courses/bio/assignments/essay/submissions/bo/{each("comments", "grade")}"
    set_peer_behavior("lms", Behavior { path, response: :late(29s) })
    write_scores("bo,50")
    expect run_command(arguments).exit_code == 1

    set_peer_behavior("lms", Behavior { path })
    write_scores("bo,90")
    expect run_command(arguments).exit_code == 0
    wait(1m)
    expect grades() == [none, 70.0, none] and announced_grade(submission_of("bo")) == 70.0
  })
}

test "a mistyped grade that's still queued is undone by the next run" {
  with_school(() => {
    write_scores("ann,90")
    expect run_command(arguments).exit_code == 0

    Peers.delays = SaveDelays { comments: 2, grades: 2 }
    write_scores("ann,9")
    expect run_command(arguments).exit_code == 0
    write_scores("ann,90")
    expect run_command(arguments).stdout.lines()[0]
      == "ann: posted a comment and the grade 90 (was 9)"

    Peers.save_queued_posts(Clock.now())
    expect grades() == [90.0, none, none]
  })
}

fn expect_30s_since_last_202() {
  expect Peers.last_queued_at is some(queued_at) and 30s <= Clock.now() - queued_at < 30.5s
}

test "a run posts straight on after a 202, and then stays until 30 s after the last" {
  with_school(() => {
    Peers.delays = each(SaveDelays { comments: 30 }, SaveDelays { grades: 30 })
    Peers.closed_to_comments = "cy"
    since = checkpoint()
    run = run_command("{arguments} --rate 1")
    expect run.exit_code == 1 and run.stderr.count("waiting ") == 1
    expect_30s_since_last_202()

    calls = since.outgoing_calls("")
    for i in 1..calls.size { expect calls[i].at - calls[i - 1].at < 1200 }
  })
}

test "a run stays for 30 s after any post that wasn't confirmed" {
  with_school(() => {
    path = "/courses/bio/assignments/essay/submissions/cy/comments"
    response = each(PeerResponse.drop, :status(302), :status(500), :status(501))
    set_peer_behavior("lms", Behavior { path, response })
    since = checkpoint()
    expect run_command(arguments).stdout.contains("cy: NOT POSTED: the comment wasn't confirmed")
    expect 30_000 <= checkpoint().at - since.at < 35_000
  })
}

test "a run whose output is closed still stays for a write that may be saved late" {
  with_school(() => {
    write_scores("bo,90")
    expect run_command(arguments).exit_code == 0

    path = "/courses/bio/assignments/essay/submissions/bo/comments"
    set_peer_behavior("lms", Behavior { path, response: :late(29s) })
    write_scores("bo,50")
    process = start_command(arguments)
    process.close_output()
    exit_code = process.wait_for_exit(1m)

    set_peer_behavior("lms", Behavior { path })
    write_scores("bo,90")
    expect run_command(arguments).exit_code == 0
    wait(1m)
    expect grades() == [none, 70.0, none] and announced_grade(submission_of("bo")) == 70.0
    expect exit_code == 1
  })
}

test "a run ends at once if no write is queued or in doubt" {
  with_school(() => {
    Peers.comment_receipt = FakeResponse { status: each(200, 201, 203, 204) }
    Peers.closed_to_comments = each(none, some("bo"))
    since = checkpoint()
    _ = run_command("{arguments} --rate 100")
    expect checkpoint().at - since.at < 1000
  })
}

test "days whose comment is saved late aren't spent again by the next run" {
  with_term(() => {
    path = "/courses/bio/assignments/essay1/submissions/ann/comments"
    set_peer_behavior("lms", Behavior { path, response: :late(29s) })
    expect run_on("essay1").exit_code == 1
    expect run_on("essay2").exit_code == 0
    expect_balances(["ann: 0 left (essay1 2, essay2 1)"])
  })
}

test "days whose comment is queued aren't spent again by the next run" {
  with_term(() => {
    Peers.assignments["essay2"] = Peers.assignments["essay1"]
    Peers.delays = SaveDelays { comments: 2 }
    for (assignment, grade) in [("essay1", 90), ("essay2", 80)] {
      run = run_on(assignment)
      expect run.exit_code == 0 and run.stdout == "ann: posted a comment and the grade {grade}\n"
      expect_30s_since_last_202()
    }

    expect_balances(["ann: 0 left (essay1 2, essay2 1)"])
  })
}
