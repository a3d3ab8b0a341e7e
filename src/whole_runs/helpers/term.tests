// A term of three essays that share their free late days.
import server/scenarios { CommandResult, Peers, run_command }
import ./classes { start_class, submission_of }
import ./running { balances, run_on, three_days, with_school, write_policy_with, write_scores }
import ./school { teachers_comments, usual_school }

with scenarios, Peers = usual_school()

pub const essays: List<Text> = ["essay1", "essay2", "essay3"]

// The three essays are due on 1, 11 and 21 January. Ann's are 2 days, 3 days and 1 day late.
pub fn with_term(story: fn()) {
  with_school(() => {
    write_policy_with(three_days)
    write_scores("ann,90")
    start_class("2027-01-01T12:00:00Z", [("ann", "2027-01-02T13:00:00Z")], "essay1")
    start_class("2027-01-11T12:00:00Z", [("ann", "2027-01-13T13:00:00Z")], "essay2")
    start_class("2027-01-21T12:00:00Z", [("ann", "2027-01-21T12:16:00Z")], "essay3")
    story()
  })
}

pub fn sync_in_order() {
  for assignment in essays { expect run_on(assignment).exit_code == 0 }
}

pub fn expect_line(assignment: Str, line: Str) {
  expect run_on(assignment) == CommandResult { stdout: "{line}\n" }
}

// Checks the student's grade, and how the teacher's last comment to them ends.
pub fn expect_marked(assignment: Str, student: Str, grade: F64?, used: Int, left: Int) {
  submission = submission_of(student, assignment)
  expect submission.grade == grade
  expect teachers_comments(submission).last() is some(comment)
    and comment.text.ends_with(" Free late days: {used} used here, {left} left.")
}

pub fn expect_balances(lines: [Text]) {
  posts = Peers.posts
  expect run_command(balances) == CommandResult { stdout: "{lines.join("\n")}\n" }
  expect Peers.posts == posts
}

// Reads the record without the syncer's own code.
pub fn anns_days(assignment: Str) -> Int {
  comments = teachers_comments(submission_of("ann", assignment))
  latest = comments.last() else return 0
  words = latest.text.words().list()
  words[words.size - 5].to_int() else panic("each comment ends with the record")
}
