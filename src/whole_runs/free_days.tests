// Free late days that several assignments share, and their balances.
import server/scenarios { Behavior, Peers, run_command, set_peer_behavior, start_command, wait }
import /src/coursework { Comment }
import /src/samples { handed_in }
import ./helpers/classes {
  add_comment, extend, latest_comment, new_year, resubmit, start_class, submission_of,
}
import ./helpers/running {
  arguments, arguments_for, balances, run_on, three_days, with_school, write_policy_with,
  write_scores,
}
import ./helpers/school { usual_school }
import ./helpers/term {
  anns_days, essays, expect_balances, expect_line, expect_marked, sync_in_order, with_term,
}

with scenarios, Peers = usual_school()

test "free days are used until they run out" {
  with_term(() => {
    sync_in_order()
    expect_marked("essay1", "ann", 90.0, used: 2, left: 1)
    expect_marked("essay2", "ann", 70.0, used: 1, left: 0)
    expect_marked("essay3", "ann", 80.0, used: 0, left: 0)
    expect_balances(["ann: 0 left (essay1 2, essay2 1)"])

    expect_line("essay1", "ann: unchanged")
    expect Peers.posts == 6
  })
}

test "free days go to the assignment that's synced first" {
  with_term(() => {
    expect run_on("essay2").exit_code == 0 and run_on("essay1").exit_code == 0
    expect_marked("essay2", "ann", 80.0, used: 2, left: 1)
    expect_marked("essay1", "ann", 80.0, used: 1, left: 0)
  })
}

test "an extension gives days back once its assignment is synced again" {
  with_term(() => {
    sync_in_order()
    extend("ann", "2027-01-03T12:00:00Z", "essay1")
    expect_line("essay2", "ann: unchanged")

    expect_line("essay1", "ann: posted a corrected comment for the unchanged grade 90")
    expect_marked("essay1", "ann", 90.0, used: 0, left: 2)

    expect_line("essay2", "ann: posted a comment and the grade 80 (was 70)")
    expect_marked("essay2", "ann", 80.0, used: 2, left: 1)

    expect run_on("essay3").exit_code == 0
    expect_marked("essay3", "ann", 90.0, used: 1, left: 0)
    expect_balances(["ann: 0 left (essay2 2, essay3 1)"])
  })
}

test "days stay recorded while a missed early extension waits for the teacher" {
  with_term(() => {
    expect run_on("essay1").exit_code == 0
    extend("ann", "2026-01-03T12:00:00Z", "essay1")
    expect run_on("essay1").exit_code == 1 and Peers.posts == 2
    expect_balances(["ann: 1 left (essay1 2)"])
  })
}

test "days are only used where they help, and are recorded even if the grade is already there" {
  with_term(() => {
    class: [(Str, Str, F64, Int)] = [
      ("bo", "2027-01-01T12:15:00Z", 90.0, 0),
      ("cy", "2027-01-05T12:00:00Z", 70.0, 2),
      ("di", "2027-01-05T12:00:01Z", 65.0, 0),
      ("ed", "2027-01-08T12:00:01Z", 0.0, 0),
      ("flo", "2027-01-02T12:00:00Z", 90.0, 1),
    ]
    start_class(new_year, class.map(row => (row.0, row.1)), "essay1")
    Peers.assignments["essay1"].submissions["flo"].grade = 90.0
    write_scores(class.map(row => "{row.0},90").join("\n"))

    dry_run = run_command("{arguments_for("essay1")} --dry-run")
    expect dry_run.exit_code == 0 and Peers.posts == 0
    expect_balances(["ann", "bo", "cy", "di", "ed", "flo"].map(student => "{student}: 3 left"))

    run = run_on("essay1")
    expect run.exit_code == 0 and Peers.posts == 9
    expect run.stdout.ends_with("flo: posted a corrected comment for the unchanged grade 90\n")
    for number, (student, _, grade, used) in class {
      expect_marked("essay1", student, grade, used, left: 3 - used)
      comment = submission_of(student, "essay1").comments[0]
      expect dry_run.stdout.lines()[2 * number + 1] == "  {comment.text}"
    }
  })
}

test "a grade that was refused needs no second comment if only the days left have changed" {
  with_term(() => {
    Peers.closed_to_grades = "ann"
    expect run_on("essay1").exit_code == 1
    Peers.closed_to_grades = none
    expect run_on("essay2").exit_code == 0

    expect_line("essay1", "ann: posted the grade 90, whose comment was accepted earlier")
    expect_marked("essay1", "ann", 90.0, used: 2, left: 1)
  })
}

test "an assignment that isn't listed gets no free days, and no other is fetched" {
  with_school(() => {
    plain = run_command("{arguments} --dry-run")
    calls = Peers.calls
    write_policy_with(three_days)
    expect run_command("{arguments} --dry-run") == plain and Peers.calls == 2 * calls
  })
}

test "days are recorded once their comment is accepted, and stay while the work waits" {
  with_term(() => {
    Peers.closed_to_comments = "ann"
    expect run_on("essay1").exit_code == 1 and Peers.posts == 1
    expect_balances(["ann: 3 left"])

    Peers.closed_to_comments = none
    Peers.closed_to_grades = "ann"
    expect run_on("essay1").exit_code == 1 and Peers.posts == 3
    expect_balances(["ann: 1 left (essay1 2)"])

    Peers.closed_to_grades = none
    told = latest_comment("ann", "essay1")
    text = told.replace("2 used here, 1 left.", "0 used here, 3 left.")
    add_comment("ann", Comment { author: "ann", text }, "essay1")
    resubmit("ann", "2027-01-10T09:00:00Z", "essay1")
    expect run_on("essay1").exit_code == 1 and Peers.posts == 3

    path = "/courses/bio/assignments/essay3/submissions"
    set_peer_behavior("lms", Behavior { path, response: :status(404) })
    run = run_on("essay2")
    expect run.exit_code == 3 and run.stderr.contains("essay3") and Peers.posts == 3

    set_peer_behavior("lms", Behavior { path })
    expect run_on("essay2").exit_code == 0
    expect_marked("essay2", "ann", 70.0, used: 1, left: 0)
  })
}

// Ann's grade is one that her recorded days pay for, and she has no more than three in all.
fn expect_days_to_add_up() {
  expect essays.sum(assignment => anns_days(assignment)) <= 3
  for number, late_days in [2, 3, 1] {
    grade = submission_of("ann", essays[number]).grade else continue
    expect grade == F64(90 - min(10 * (late_days - anns_days(essays[number])), 25))
  }
}

test "whatever fails, no day is spent twice or without a record" {
  with_term(() => {
    for assignment in essays {
      run = simulate(() => run_on(assignment))

      // A run that's killed can't wait for its last write, and the rule leaves such runs out.
      if run.exit_code == 128 + 9 { wait(30s) }
      expect_days_to_add_up()
    }

    wait(1m)
    expect_days_to_add_up()
    sync_in_order()
    expect_days_to_add_up()
    expect essays.sum(assignment => anns_days(assignment)) == 3
  })
}

// ## Balances

test "balances cover everyone on any listed assignment, in byte order, and are never below 0" {
  with_term(() => {
    sync_in_order()
    for student in ["émile", "bo", "Zed", "a\u{1b}"] {
      Peers.assignments["essay3"].submissions[student] = handed_in(student, 0s)
    }

    write_policy_with(
      `{"per_student": 2, "per_assignment": 1, "assignments": ["essay2", "essay3", "essay1"]}`
    )
    expect_balances([
      "Zed: 2 left",
      "a\u{fffd}: 2 left",
      "ann: 0 left (essay2 1, essay1 2)",
      "bo: 2 left",
      "émile: 2 left",
    ])
  })
}

test "balances that can't be printed end with 4" {
  with_term(() => {
    process = start_command(balances)
    process.close_output()
    expect process.wait_for_exit(1m) == 4
  })
}
