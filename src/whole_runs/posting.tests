// What a run posts, and what it leaves as it is.
import server/scenarios {
  Behavior, CommandResult, Peers, checkpoint, run_command, set_peer_behavior,
}
import /src/coursework { Comment }
import ./helpers/classes {
  add_comment, comment_counts, extend, grades, latest_comment, resubmit, start_class, submission_of,
}
import ./helpers/running { arguments, run_on, with_school, write_scores, write_timed_scores }
import ./helpers/school { announced_grade, usual_school }
import ./helpers/term { expect_balances, expect_line, with_term }

with scenarios, Peers = usual_school()

test "a run posts each grade, and the next one only posts what has changed" {
  with_school(() => {
    expect run_command(arguments) == CommandResult {
      stdout: "ann: posted a comment and the grade 90\n"
        + "bo: posted a comment and the grade 70\n"
        + "cy: posted a comment and the grade 80\n",
    }

    expect grades() == [90.0, 70.0, 80.0]

    write_scores("ann,90\nbo,95.25\ncy,90")
    since = checkpoint()
    expect run_command(arguments) == CommandResult {
      stdout: "ann: unchanged\nbo: posted a comment and the grade 75.25 (was 70)\ncy: unchanged\n",
    }

    expect since.outgoing_calls("PUT").size == 1
    expect grades() == [90.0, 75.25, 80.0] and comment_counts() == [1, 2, 1]
  })
}

test "each student gets a line that says what happened, and those who need attention are counted" {
  with_school(() => {
    students: [Str] = ["ann", "bo", "cy", "di", "ed", "flo", "gus", "hal"]
    start_class("2027-01-15T12:00:00Z", students.map(student => (student, "2027-01-14T12:00:00Z")))
    write_timed_scores(
      "ann,90,\nbo,90,\ncy,90,\ndi,90,2027-01-14T12:00:00Z\ned,90,\nflo,,\ngus,90,\nhal,90,"
    )
    Peers.assignments["essay"].submissions["ann"].grade = 90.0
    resubmit("bo", "2027-01-16T13:00:00Z")
    Peers.assignments["essay"].submissions["cy"].submitted_at = none
    resubmit("di", "2027-01-15T09:00:00Z")
    for student in ["di", "ed"] { extend(student, "2027-01-03T12:00:00Z") }
    Peers.closed_to_comments = "gus"
    Peers.closed_to_grades = "hal"

    expect run_command(arguments) == CommandResult {
      exit_code: 1,
      stdout: "ann: unchanged\n"
        + "bo: posted a comment and the grade 70\n"
        + "cy: NOT POSTED: there's a raw score, but no submission\n"
        + "di: NOT POSTED: scored the submission of 2027-01-14T12:00:00Z, "
        + "but the latest is of 2027-01-15T09:00:00Z\n"
        + "ed: NOT POSTED: the extension to 2027-01-03T12:00:00Z "
        + "is earlier than the deadline of 2027-01-15T12:00:00Z\n"
        + "gus: NOT POSTED: the comment wasn't accepted (answered 422)\n"
        + "hal: COMMENT ONLY: the grade wasn't accepted (answered 422)\n"
        + "flo: skipped, since there's no raw score yet\n",
      stderr: "late-sync: students who need attention: 5\n",
    }
  })
}

test "a dry run prints each grade and comment, and posts nothing" {
  with_school(() => {
    write_scores("cy,87.5\nann,")
    expect run_command("{arguments} --dry-run") == CommandResult {
      stdout: "cy: would post a comment and the grade 77.5\n"
        + "  Grade after the late policy: 77.5 out of 100. "
        + "You submitted on 2027-02-11 at 18:00:00 UTC, "
        + "and your extended deadline was 2027-02-11 at 17:00:00 UTC. "
        + "That counts as 1 late day, at 10% of the possible points a day, "
        + "so your raw score of 87.5 was lowered by 10.\n"
        + "ann: skipped, since there's no raw score yet\n"
        + "bo: skipped, since there's no raw score yet\n",
    }

    expect grades() == [none, none, none] and comment_counts() == [0, 0, 0]
  })
}

test "a rejected comment holds back that student's grade, and nobody else's" {
  with_school(() => {
    Peers.closed_to_comments = "bo"
    run = run_command(arguments)
    expect run.exit_code == 1
    expect run.stdout.contains("bo: NOT POSTED: the comment wasn't accepted (")
    expect grades() == [90.0, none, 80.0]
  })
}

test "a grade that was refused is posted by the next run, with no second comment" {
  with_school(() => {
    path = "/courses/bio/assignments/essay/submissions/bo/grade"
    set_peer_behavior("lms", Behavior { path, response: :status(403) })
    run = run_command(arguments)
    expect run.exit_code == 1 and run.stdout.contains("bo: COMMENT ONLY: the grade wasn't accepted")

    set_peer_behavior("lms", Behavior { path })
    expect run_command(arguments).stdout.contains("bo: posted the grade 70, whose comment was")
    expect grades() == [90.0, 70.0, 80.0] and comment_counts() == [1, 1, 1]
  })
}

test "a grade that goes back to an earlier one is announced again" {
  with_school(() => {
    for raw in [90, 50, 90] {
      write_scores("bo,{raw}")
      expect run_command(arguments).exit_code == 0
    }

    expect grades() == [none, 70.0, none] and comment_counts() == [0, 3, 0]
  })
}

// ## Other people's comments

test "a student can't stand in for the comment by posting a copy of it" {
  with_school(() => {
    write_scores("bo,90")
    text = run_command("{arguments} --dry-run").stdout.lines()[1].trim()
    add_comment("bo", Comment { author: "bo", text })

    expect run_command(arguments).exit_code == 0
    expect submission_of("bo").comments
      == [Comment { author: "bo", text }, Comment { author: "teacher", text }]
  })
}

test "a classmate's copy of the comment doesn't let the grade through" {
  with_school(() => {
    write_scores("bo,90")
    text = run_command("{arguments} --dry-run").stdout.lines()[1].trim()
    add_comment("bo", Comment { author: "ann", text })
    Peers.closed_to_comments = "bo"

    expect run_command(arguments).exit_code == 1
    expect grades() == [none, none, none]
  })
}

test "a classmate can't keep a wrong comment from being corrected" {
  with_school(() => {
    write_scores("bo,90")
    expect run_command(arguments).exit_code == 0
    Peers.closed_to_grades = "bo"
    write_scores("bo,50")
    expect run_command(arguments).exit_code == 1

    text = submission_of("bo").comments[0].text
    add_comment("bo", Comment { author: "ann", text })
    write_scores("bo,90")
    expect run_command(arguments).exit_code == 0
    expect announced_grade(submission_of("bo")) == 70.0
  })
}

test "an observer's question in the syncer's opening words hides neither the days nor the time" {
  with_term(() => {
    expect_line("essay1", "ann: posted a comment and the grade 90")
    for question in ["why is this 90?", "80 out of 100. Why?"] {
      comment = Comment { author: "observer", text: "Grade after the late policy: {question}" }
      add_comment("ann", comment, "essay1")
    }

    expect_balances(["ann: 1 left (essay1 2)"])
    expect_line("essay1", "ann: unchanged")

    resubmit("ann", "2027-01-10T09:00:00Z", "essay1")
    run = run_on("essay1")
    expect run.exit_code == 1 and Peers.posts == 2
    expect run.stdout
      == "ann: NOT POSTED: scored the submission of 2027-01-02T13:00:00Z, "
        + "but the latest is of 2027-01-10T09:00:00Z\n"
  })
}

test "a comment that now begins differently doesn't count, but an observer's full copy does" {
  with_term(() => {
    expect_line("essay1", "ann: posted a comment and the grade 90")
    edited = "Nice work! {latest_comment("ann", "essay1")}"
    Peers.assignments["essay1"].submissions["ann"].comments[0].text = edited
    expect_balances(["ann: 3 left"])

    expect_line("essay1", "ann: posted a corrected comment for the unchanged grade 90")
    expect_balances(["ann: 1 left (essay1 2)"])

    text = latest_comment("ann", "essay1").replace("2 used here, 1 left.", "1 used here, 2 left.")
    add_comment("ann", Comment { author: "observer", text }, "essay1")
    expect_balances(["ann: 2 left (essay1 1)"])
  })
}
