// What the command accepts and refuses before it makes any call. The tests of whole runs, against a
// fake learning system, are in whole_runs/.
import server/scenarios { CommandResult, Peers, checkpoint, run_command, write_file }
import ./whole_runs/helpers/running {
  arguments, arguments_for, balances, expect_refusal, policy_with, scores_with, three_days,
  timed_scores_with, usual_policy_json, with_school, write_scores,
}
import ./whole_runs/helpers/school { usual_school }

with scenarios, Peers = usual_school()

// ## Options and settings

const help = """
  usage: late-sync [options]
  Applies late penalties to raw scores, and posts the grades. Set LMS_URL and LMS_TOKEN first.
  Give --assignment and --scores, or else --balances.
    --course ID      the course's id in the learning system (required)
    --assignment ID  the assignment's id
    --policy PATH    the course's late policy, as JSON (required)
    --scores PATH    the raw scores, as CSV: student, score, and optionally submitted_at
    --dry-run        print what would change, and post nothing
    --balances       print each student's free late days, in place of a sync
    --rate N         make at most N calls a second (1 to 1000) (5 by default)
    -h, --help
  """

test "the help lists every option" {
  with_school(() => {
    expect run_command("--help") == CommandResult { stdout: "{help}\n" }
  })
}

test "a bad option or setting is refused before any call" {
  with_school(() => {
    since = checkpoint()
    command = each("{arguments} --rate 0", "{arguments} --dryrun", "LMS_URL=nowhere {arguments}")
    expect run_command(command).exit_code == 2
    expect since.outgoing_calls("").is_empty()
  })
}

test "an assignment and scores are needed for a sync, and refused for balances" {
  (options, complaint) = each(
    ("--scores scores.csv", "late-sync: --assignment is needed (see --help)\n"),
    ("--assignment essay1", "late-sync: --scores is needed (see --help)\n"),
    ("--balances --assignment essay1", "--balances can't go with"),
    ("--balances --scores scores.csv", "--balances can't go with"),
    ("--balances --assignment essay1 --scores scores.csv", "--balances can't go with"),
  )
  expect_refusal("--course bio --policy policy.json {options}", complaint, policy_with(three_days))
}

test "an unusable course is refused before the policy is read" {
  expect_refusal(balances.replace("bio", "a/../b"), "unusable", "\{\}\n")
}

// ## The policy

test "the grace window may end at the cutoff, but not after it" {
  (minutes, complaint) = each((1440, "LMS_URL"), (1441, "cutoff"))
  rest = `"percent_per_day": 10, "cap_percent": 25, "cutoff_days": 1`
  export = "\u{feff}name,score,student\r\n\"Lee, Ann\", 104.25 , ann\r\nBo,,007\r\n"
  expect_refusal(
    "{arguments} --rate 1000",
    complaint,
    "\{\"grace_minutes\": {minutes}, {rest}\}",
    export,
  )
}

test "a bad policy is refused before any call" {
  with_school(() => {
    (good, bad) = each(
      (`"grace_minutes":15`, `"grace_minutes":-1`),
      (`"grace_minutes":15`, `"grace_minutes":10081`),
      (`"percent_per_day":10`, `"percent_per_day":-10`),
      (`"cap_percent":25`, `"cap_percent":101`),
      (`"cutoff_days":7`, `"cutoff_days":7,"cutoff_hours":1`),
      (`,"cutoff_days":7`, ""),
    )
    write_file("policy.json", usual_policy_json.replace(good, bad))
    since = checkpoint()
    run = run_command(arguments)
    expect run.exit_code == 2 and run.stderr.starts_with("late-sync: can't read the policy: ")
    expect since.outgoing_calls("").is_empty()
  })
}

test "bad free late days are refused by name, before the settings are checked" {
  (good, bad) = each(
    (`"essay3"`, `"essay1"`),
    (`"essay3"`, `""`),
    (`"essay3"`, `" \t\u00a0"`),
    (`"essay3"`, "3"),
    ("3,", "-1,"),
    ("3,", "2.5,"),
    ("2,", "-1,"),
    ("2,", `"2",`),
    ("2,", `2, "per_term": 1,`),
    ("2,", `2, "per_student": 4,`),
    (`"per_student": 3,`, ""),
    (`"per_assignment": 2,`, ""),
    (`, "assignments": ["essay1", "essay2", "essay3"]`, ""),
    (`["essay1", "essay2", "essay3"]`, "null"),
    (three_days, "3"),
  )
  expect_refusal(
    arguments_for("essay1"),
    "free_late_days",
    policy_with(three_days.replace(good, bad)),
  )
}

test "a policy may give no free days, or allow more on one assignment than in all" {
  days = each(three_days.replace("3,", "0,").replace("2,", "5,"), "null")
  expect_refusal(arguments_for("essay1"), "LMS_URL", policy_with(days))
}

test "balances need free late days, and are checked before the settings are" {
  (days, complaint) = each(("null", "free_late_days"), (three_days, "LMS_URL"))
  expect_refusal(balances, complaint, policy_with(days))
}

test "a policy without the field has no balances" {
  with_school(() => {
    run = run_command(balances)
    expect run.exit_code == 2 and run.stdout == "" and run.stderr.contains("free_late_days")
    expect Peers.calls == 0
  })
}

test "anything but a zone's name is refused by the field's name, before the settings are checked" {
  time_zone = each(
    `"America/Springfield"`,
    `"-05:00"`,
    `"america/new_york"`,
    `"America/New_York "`,
    `"America"`,
    `"JST-9"`,
    `"localtime"`,
    `"../zoneinfo/UTC"`,
    `""`,
    "-5",
    `["UTC"]`,
  )
  command = each(arguments, "{arguments} --dry-run", balances)
  expect_refusal(command, "time_zone", policy_with("null", time_zone))
}

test "a zone's name is accepted, even an old one, and so is null" {
  time_zone = each(`"America/New_York"`, `"Asia/Kolkata"`, `"US/Eastern"`, `"UTC"`, "null")
  (command, free_late_days) = each((arguments, "null"), (balances, three_days))
  expect_refusal(command, "LMS_URL", policy_with(free_late_days, time_zone))
}

// ## The scores

test "a student can't be listed twice, even if one of the scores is blank" {
  expect_refusal(arguments, "once", scores_csv: scores_with("ann,\nbo,80\nann,90"))
}

test "bad scores are refused before any call" {
  with_school(() => {
    write_scores("ann,90\nann,80")
    since = checkpoint()
    expect run_command(arguments) == CommandResult {
      exit_code: 2,
      stderr: "late-sync: can't read the scores: \"ann\" is listed more than once\n",
    }

    expect since.outgoing_calls("").is_empty()
  })
}

test "the scored times are checked before the settings are" {
  (rows, complaint) = each(
    ("ann,90,yesterday", "submitted_at"),
    ("ann,90,2027-01-01T11:00:00Z\nbo,87.5,2027-01-01T11:00:00", "submitted_at"),
    ("ann,90,\nbo,,2027-02-30T11:00:00Z", "submitted_at"),
    ("ann,90,2027-01-01T11:00:00Z\nbo,87.5,2027-01-03T04:00:00.6-05:00\ncy,80,\ndi,,", "LMS_URL"),
  )
  option = each("", "--dry-run")
  expect_refusal("{arguments} {option}", complaint, scores_csv: timed_scores_with(rows))
}

test "a misspelled submitted_at heading is refused, unless the real one is there too" {
  (scores, complaint) = each(
    ("student,score,Submitted_At\nann,90,2027-01-01T11:00:00Z\n", "submitted_at"),
    ("student,score,Submitted At\nann,90,2027-01-01T11:00:00Z\n", "submitted_at"),
    (
      "student,score,Submitted At,submitted_at,submitted_by\n"
        + "a/b,90,New Year's Day,2027-01-01T11:00:00Z,ann\n...,80,,,\n",
      "LMS_URL",
    ),
  )
  expect_refusal(arguments, complaint, scores_csv: scores)
}
