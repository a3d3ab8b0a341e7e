// Ids that mean something in an address.
import json
import shlex
import server/scenarios { Peers, checkpoint, run_command }
import /src/ids { IdPiece, can_be_sent }
import /src/samples { essay, handed_in }
import ./helpers/classes { comment_counts, grades, submission_of }
import ./helpers/running {
  arguments, arguments_for, balances, expect_refusal, policy_with, scores_with, three_days,
  with_school, write_policy_with, write_scores,
}
import ./helpers/school { usual_school }
import ./helpers/term { expect_line, with_term }

with scenarios, Peers = usual_school()

test "an odd id gets its own grade, and never another student's" {
  with_school(() => {
    id: Text = each("ann/grade?", "ann#", "%61nn", "Ann", "zoë lee", "a/b", "...")
    Peers.assignments["essay"] = essay([handed_in("ann", 0s), handed_in(id, 1h)])
    write_scores("{id},90")
    expect run_command(arguments).exit_code == 0
    expect grades() == [none, 80.0] and comment_counts() == [0, 1]
  })
}

test "an id that would lead to another path gets no call" {
  with_school(() => {
    id: Text = each("..", ".", "bo/../ann", "%2e", "..?", "a\u{0}")
    Peers.assignments["essay"] = essay([handed_in("ann", 0s), handed_in(id, 1h)])
    write_scores("{id},90")
    since = checkpoint()
    expect run_command(arguments).exit_code == 2 and since.outgoing_calls("").is_empty()

    // It stops nobody else while it's only in the learning system.
    write_scores("ann,90")
    expect run_command(arguments).exit_code == 0 and grades() == [90.0, none]
  })
}

test "an id that can't be sent is refused before the settings are checked, even in a dry run" {
  (command, free_late_days, rows) = each(
    ("{arguments} --dry-run", "null", "ann,90\n..,90"),
    (arguments, "null", "ann,90\n..,"),
    (balances, `{"per_student": 3, "per_assignment": 2, "assignments": ["essay1", ".."]}`, ""),
    (arguments, three_days.replace("essay3", ".."), "ann,90"),
    (balances.replace("bio", ".."), three_days, ""),
    (arguments_for(".."), "null", "ann,90"),
  )
  complaint = `".." is an unusable id`
  expect_refusal(command, complaint, policy_with(free_late_days), scores_with(rows))
}

type IdPieces = List<IdPiece> where it.size <= 4
type IdUse = course | assignment | listed | student

test "an id either works in a dry run and a real one, or both refuse it before any call" (
  pieces: IdPieces,
  use: IdUse,
) {
  id = pieces.map(piece => piece.text).join("")
  course = if use is :course { id[..] } else { "bio" }
  assignment = if use is :assignment { id[..] } else { "essay1" }
  listed = if use is :listed { id[..] } else { "essay2" }
  student = if use is :student { id[..] } else { "ann" }
  is_unusable = not can_be_sent(id)

  with_term(() => {
    Peers.course = course
    if not student.is_empty() {
      Peers.assignments[assignment] = essay([handed_in(student, 0s)])
    }

    Peers.assignments[listed] = essay([])
    write_policy_with(three_days.replace(`"essay3"`, json.quote(listed)).replace(`"essay2", `, ""))
    write_scores("{student},90")
    options = shlex.join(["--course", course, "--assignment", assignment])
    for option in ["--dry-run", ""] {
      run = run_command("{options} --policy policy.json --scores scores.csv {option}")
      expect run.exit_code == if is_unusable { 2 } else { 0 }
      expect run.stderr.contains("unusable id") == is_unusable
    }

    if is_unusable {
      expect Peers.calls == 0
    } else {
      expect submission_of(student, assignment).grade == 90.0
    }
  })
}

test "an assignment whose id is blank can't be listed, but can be synced" {
  with_term(() => {
    Peers.assignments["\u{a0}"] = Peers.assignments["essay1"]
    expect_line("\u{a0}", "ann: posted a comment and the grade 70")
  })
}
