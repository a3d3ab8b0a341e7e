// Writes the teacher's files, and runs the real main on a simulated network and clock.
import json
import server/scenarios { CommandResult, Peers, peer_address, run_command, write_file }
import /src/main
import /src/samples { usual_policy }
import ./school { usual_school }

with scenarios, Peers = usual_school()

pub const arguments = "--course bio --assignment essay --policy policy.json --scores scores.csv"
pub const balances = "--course bio --policy policy.json --balances"

pub fn arguments_for(assignment: Str) -> Text { arguments.replace("essay", assignment) }

pub fn run_on(assignment: Str) -> CommandResult { run_command(arguments_for(assignment)) }

pub const usual_policy_json: Text = json.encode(usual_policy)

pub const three_days =
  `{"per_student": 3, "per_assignment": 2, "assignments": ["essay1", "essay2", "essay3"]}`

// Returns the usual policy with these fields. Both arguments are JSON.
pub fn policy_with(free_late_days: Str, time_zone: Str? = none) -> Text {
  usual = `"grace_minutes": 15, "percent_per_day": 10, "cap_percent": 25, "cutoff_days": 7`
  zone = time_zone.map(value => ", \"time_zone\": {value}") else ""
  "\{{usual}, \"free_late_days\": {free_late_days}{zone}\}\n"
}

pub fn write_policy_with(free_late_days: Str, time_zone: Str? = none) {
  write_file("policy.json", policy_with(free_late_days, time_zone))
}

// The zones that tests switch between. `hours` is how far ahead of UTC the clocks are in
// January and February.
pub table Place | zone: Str          | hours: Int {
  nowhere       | "UTC"              | 0
  new_york      | "America/New_York" | -5
  tokyo         | "Asia/Tokyo"       | 9
}

pub fn Place.time_zone(self) -> Text? {
  if self is :nowhere { none } else { json.quote(@zone) }
}

pub fn write_zone(time_zone: Str?) { write_policy_with("null", time_zone) }

pub fn scores_with(rows: Str) -> Text { "student,score\n{rows}\n" }

pub fn timed_scores_with(rows: Str) -> Text { "student,score,submitted_at\n{rows}\n" }

pub fn write_scores(rows: Str) { write_file("scores.csv", scores_with(rows)) }

pub fn write_timed_scores(rows: Str) { write_file("scores.csv", timed_scores_with(rows)) }

pub fn with_school(story: fn()) {
  settings: [Str] = ["LMS_URL={peer_address("lms")}", "LMS_TOKEN=placeholder-token"]
  scenarios.run(main.main, autostart: false, settings: settings, () => {
    write_file("policy.json", usual_policy_json)
    write_scores("ann,90\nbo,90\ncy,90")
    story()
  })
}

// With no LMS_URL, a command whose options and files are good is refused for want of that.
pub fn expect_refusal(
  command: Str,
  complaint: Str,
  policy_json: Str = usual_policy_json,
  scores_csv: Str = "student,score\nann,90\n",
) {
  scenarios.run(main.main, autostart: false, () => {
    write_file("policy.json", policy_json)
    write_file("scores.csv", scores_csv)
    run = run_command(command)
    expect run.exit_code == 2 and run.stdout == "" and run.stderr.contains(complaint)
  })
}
