// The students whom a run leaves to the teacher.
import server/scenarios { CommandResult, Peers, run_command }
import ./helpers/classes { comment_counts, extend, grades, new_year, resubmit, start_class }
import ./helpers/running { arguments, with_school, write_scores, write_timed_scores }
import ./helpers/school { usual_school }

with scenarios, Peers = usual_school()

test "a score with no submission needs attention, and its id can't control the terminal" {
  with_school(() => {
    write_scores("an\u{1b}n,90")
    run = run_command(arguments)
    expect run.exit_code == 1
    expect run.stdout.starts_with("an\u{fffd}n: NOT POSTED: there's a raw score, but no submission")
  })
}

test "a student who resubmits is left to the teacher, until the new work is scored" {
  with_school(() => {
    start_class(new_year, [("ann", "2027-01-01T11:00:00Z"), ("bo", "2027-01-01T11:00:00Z")])
    write_scores("ann,90\nbo,87.5")
    expect run_command(arguments).exit_code == 0 and grades() == [90.0, 87.5]

    resubmit("ann", "2027-01-10T09:00:00Z")
    resubmit("bo", "2027-01-03T09:00:00.6Z")
    for option in ["", "--dry-run"] {
      run = run_command("{arguments} {option}")
      expect grades() == [90.0, 87.5] and comment_counts() == [1, 1]
      expect run.exit_code == 1
      expect run.stdout
        == "ann: NOT POSTED: scored the submission of 2027-01-01T11:00:00Z, "
          + "but the latest is of 2027-01-10T09:00:00Z\n"
          + "bo: NOT POSTED: scored the submission of 2027-01-01T11:00:00Z, "
          + "but the latest is of 2027-01-03T09:00:00Z\n"
    }

    write_timed_scores("ann,,\nbo,95,2027-01-03T04:00:00-05:00")
    expect run_command(arguments) == CommandResult {
      stdout: "bo: posted a comment and the grade 75 (was 87.5)\n"
        + "ann: skipped, since there's no raw score yet\n",
    }

    expect grades() == [90.0, 75.0]

    write_timed_scores("ann,,\nbo,95,")
    expect run_command(arguments).stdout.starts_with("bo: unchanged\n")
  })
}

test "a score for other work is held back even if both are on time, but a new extension isn't" {
  with_school(() => {
    start_class(new_year, [("ann", "2027-01-01T11:30:00Z"), ("bo", "2027-01-02T13:00:00Z")])
    write_scores("bo,87.5")
    expect run_command(arguments).exit_code == 0 and grades() == [none, 67.5]

    extend("bo", "2027-01-03T12:00:00Z")
    write_timed_scores("ann,90,2027-01-01T11:00:00Z\nbo,87.5,")
    run = run_command(arguments)
    expect grades() == [none, 87.5] and comment_counts() == [0, 2]
    expect run.exit_code == 1
  })
}

// The class's deadline has moved to 15 January, past the extensions to the 3rd.
fn start_class_with_old_extensions() {
  start_class("2027-01-15T12:00:00Z", [
    ("ann", "2027-01-14T12:00:00Z"),
    ("bo", "2027-01-14T12:00:00Z"),
    ("cy", "2027-01-03T12:15:00Z"),
    ("di", "2027-01-14T12:00:00Z"),
  ])
  for (student, day) in [("ann", "03"), ("cy", "03"), ("di", "03"), ("di", "15")] {
    extend(student, "2027-01-{day}T12:00:00Z")
  }

  write_scores("ann,90\nbo,90\ncy,90\ndi,90")
}

const old_extension_line = "ann: NOT POSTED: the extension to 2027-01-03T12:00:00Z "
  + "is earlier than the deadline of 2027-01-15T12:00:00Z"

test "a student who missed an extension that's earlier than the deadline is left to the teacher" {
  with_school(() => {
    start_class_with_old_extensions()
    dry_run = run_command("{arguments} --dry-run")
    run = run_command(arguments)
    expect grades() == [none, 90.0, 90.0, 90.0] and comment_counts() == [0, 1, 1, 1]
    expect run.exit_code == 1 and run.stdout.lines()[0] == old_extension_line
    expect dry_run.exit_code == 1 and dry_run.stdout.lines()[0] == old_extension_line

    Peers.assignments["essay"].extensions.remove(0)
    expect run_command(arguments).exit_code == 0
    expect grades() == [90.0, 90.0, 90.0, 90.0] and comment_counts() == [1, 1, 1, 1]
  })
}
