// The times that comments give when the policy names a zone.
import server/scenarios { CommandResult, Peers, run_command }
import ./helpers/classes { extend, grades, latest_comment, resubmit, start_class, submission_of }
import ./helpers/running {
  Place, arguments, run_on, three_days, with_school, write_policy_with, write_scores, write_zone,
}
import ./helpers/school { usual_school }
import ./helpers/term { expect_balances, expect_marked, with_term }

with scenarios, Peers = usual_school()

const new_york = `"America/New_York"`

// The essay is due at 23:59 on 1 January in New York. Ann is late, and Bo has an extension.
fn start_new_york_class() {
  start_class("2027-01-02T04:59:00Z", [
    ("ann", "2027-01-02T05:20:00Z"),
    ("bo", "2027-01-03T04:58:59Z"),
  ])
  extend("bo", "2027-01-04T04:59:00Z")
  write_scores("ann,90\nbo,90")
}

test "comments give their times in the policy's zone, whatever the machine's is" {
  with_school(() => {
    start_new_york_class()
    write_zone(new_york)
    command = "{each("", "TZ=Asia/Tokyo")} {arguments}"
    dry_run = run_command("{command} --dry-run")
    expect run_command(command).exit_code == 0 and grades() == [80.0, 90.0]
    expect latest_comment("ann")
      == "Grade after the late policy: 80 out of 100. "
        + "You submitted on 2027-01-02 at 00:20:00 America/New_York, "
        + "and the deadline was 2027-01-01 at 23:59:00 America/New_York. "
        + "That counts as 1 late day, at 10% of the possible points a day, "
        + "so your raw score of 90 was lowered by 10."
    expect latest_comment("bo").contains(
      "You submitted on 2027-01-02 at 23:58:59 America/New_York, "
        + "and your extended deadline was 2027-01-03 at 23:59:00 America/New_York."
    )
    expect dry_run == CommandResult {
      stdout: "ann: would post a comment and the grade 80\n  {latest_comment("ann")}\n"
        + "bo: would post a comment and the grade 90\n  {latest_comment("bo")}\n",
    }
  })
}

test "a late day is 24 hours, even when the clocks go forward" {
  with_school(() => {
    start_class("2027-03-14T04:59:00Z", [
      ("cy", "2027-03-15T04:30:00Z"),
      ("di", "2027-03-15T04:59:01Z"),
    ])
    write_scores("cy,90\ndi,90")
    write_zone(new_york)
    expect run_command(arguments).exit_code == 0 and grades() == [80.0, 70.0]
    for (student, clock, days) in [("cy", "00:30:00", 1), ("di", "00:59:01", 2)] {
      expect latest_comment(student).contains(
        "You submitted on 2027-03-15 at {clock} America/New_York, "
          + "and the deadline was 2027-03-13 at 23:59:00 America/New_York. "
          + "That counts as {days} late day"
      )
    }
  })
}

test "a zone that's added, changed or removed only shows in the comments that are due anyway" {
  with_school(() => {
    start_new_york_class()
    expect run_command(arguments).exit_code == 0
    expect latest_comment("ann").contains("2027-01-02 at 05:20:00 UTC")

    changes: [(Str?, Int, Str)] = [
      (new_york, 85, "00:20:00 America/New_York"),
      (`"Asia/Kolkata"`, 90, "10:50:00 Asia/Kolkata"),
      (none, 95, "05:20:00 UTC"),
    ]
    for (time_zone, grade, shown) in changes {
      write_zone(time_zone)
      posts = Peers.posts
      expect run_command(arguments) == CommandResult { stdout: "ann: unchanged\nbo: unchanged\n" }
      expect Peers.posts == posts

      write_scores("ann,{grade + 10}\nbo,90")
      expect run_command(arguments) == CommandResult {
        stdout: "ann: posted a comment and the grade {grade} (was {grade - 5})\nbo: unchanged\n",
      }

      expect latest_comment("ann").contains("2027-01-02 at {shown}")
    }
  })
}

test "a comment in a zone still records its free days" {
  with_term(() => {
    resubmit("ann", "2027-01-01T18:45:00Z", "essay1")
    write_policy_with(three_days, `"Asia/Kolkata"`)
    expect run_on("essay1").exit_code == 0
    expect_marked("essay1", "ann", 90.0, used: 1, left: 2)
    expect latest_comment("ann", "essay1").contains(
      "You submitted on 2027-01-02 at 00:15:00 Asia/Kolkata, "
        + "and the deadline was 2027-01-01 at 17:30:00 Asia/Kolkata."
    )
    expect_balances(["ann: 2 left (essay1 1)"])
  })
}

test "a resubmission is noticed whichever zone the policy has now, and is reported in UTC" {
  with_school(() => {
    start_new_york_class()
    write_zone(new_york)
    expect run_command(arguments).exit_code == 0

    // In UTC, the clocks then showed the time that Ann's comment gives.
    resubmit("ann", "2027-01-02T00:20:00Z")
    write_zone(each(new_york, `"Asia/Kolkata"`, "null"))
    run = run_command(arguments)
    expect run.exit_code == 1 and Peers.posts == 4
    expect run.stdout
      == "ann: NOT POSTED: scored the submission of 2027-01-02T05:20:00Z, "
        + "but the latest is of 2027-01-02T00:20:00Z\nbo: unchanged\n"
  })
}

test "the two moments that the clocks show alike are never taken for one submission" {
  with_school(() => {
    (first, second) = ("2027-11-07T05:30:00Z", "2027-11-07T06:30:00Z")
    start_class("2027-11-07T05:45:00Z", [("ann", first), ("bo", second)])
    write_scores("ann,90\nbo,90")
    write_zone(new_york)
    expect run_command(arguments).exit_code == 0 and grades() == [90.0, 80.0]
    for student in ["ann", "bo"] {
      expect latest_comment(student).contains("on 2027-11-07 at 01:30:00 America/New_York, and")
    }

    expect run_command(arguments) == CommandResult { stdout: "ann: unchanged\nbo: unchanged\n" }

    resubmit("ann", second)
    resubmit("bo", first)
    run = run_command(arguments)
    expect run.exit_code == 1 and Peers.posts == 4
    expect run.stdout
      == "ann: NOT POSTED: scored the submission of {first}, but the latest is of {second}\n"
        + "bo: NOT POSTED: scored the submission of {second}, but the latest is of {first}\n"
  })
}

// The essay is due at the second 01:15 of the night. Ann's came at the first 01:50, and Bo's at the
// second.
fn start_class_due_in_repeated_hour() {
  start_class("2027-11-07T06:15:00Z", [
    ("ann", "2027-11-07T05:50:00Z"),
    ("bo", "2027-11-07T06:50:00Z"),
  ])
  write_scores("ann,90\nbo,90")
  write_zone(new_york)
}

test "a comment says if the deadline was after the clocks went back" {
  with_school(() => {
    start_class_due_in_repeated_hour()
    expect run_command(arguments).exit_code == 0 and grades() == [90.0, 80.0]
    times = "You submitted on 2027-11-07 at 01:50:00 America/New_York, "
      + "and the deadline was 2027-11-07 at 01:15:00 America/New_York."
    expect latest_comment("ann").ends_with(
      "{times} The deadline was after the clocks went back. "
        + "That's on time, so nothing was deducted."
    )
    expect latest_comment("bo").contains(
      "{times} You submitted after the clocks went back. "
        + "The deadline was after the clocks went back. That counts as 1 late day"
    )
    expect run_command(arguments) == CommandResult { stdout: "ann: unchanged\nbo: unchanged\n" }
  })
}

test "a comment that lacks the deadline's sentence is only replaced if its grade is still to come" {
  with_school(() => {
    start_class_due_in_repeated_hour()
    Peers.closed_to_grades = "bo"
    expect run_command(arguments).exit_code == 1
    for student in ["ann", "bo"] {
      older = latest_comment(student).replace(" The deadline was after the clocks went back.", "")
      Peers.assignments["essay"].submissions[student].comments[0].text = older
    }

    Peers.closed_to_grades = none
    expect run_command(arguments)
      == CommandResult { stdout: "ann: unchanged\nbo: posted a comment and the grade 80\n" }
  })
}

test "a grade that's still to be posted gets a new comment just when its zone has changed" {
  with_term(() => {
    (before, after) = (each(Place.all), each(Place.all))
    days = each("null", three_days)
    write_policy_with(days, before.time_zone())
    Peers.closed_to_grades = "ann"
    expect run_on("essay1").exit_code == 1

    write_policy_with(days, after.time_zone())
    Peers.closed_to_grades = none
    expect run_on("essay1").exit_code == 0
    comments = submission_of("ann", "essay1").comments
    expect comments.size == if before == after { 1 } else { 2 }
    expect comments[comments.size - 1].text.count(after.zone) == 2
  })
}
