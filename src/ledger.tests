import ./coursework { Comment, Submission }
import ./samples { essay, handed_in }

const explanation =
  "Grade after the late policy: 90 out of 100. You submitted on 2027-02-01 at 17:00:00 UTC."

fn recording(used: Int, author: Str = "teacher") -> Comment {
  record = "Free late days: {used} used here, 0 left."
  Comment { author, text: "{explanation} {record}" }
}

// Ann has these comments, and no work that's still handed in. Bo is her classmate.
fn essay_with(comments: [Comment]) -> ListedAssignment {
  ann = Submission { ..handed_in("ann", 0s), submitted_at: none, comments }
  ListedAssignment { id: "essay", submissions: essay([ann, handed_in("bo", 0s)]).submissions }
}

test "only the syncer's latest comment records days" {
  expect essay_with([recording(2), recording(1)]).days_recorded("ann") == 1

  remark = Comment { author: "teacher", text: "Free late days: 0 used here, 3 left." }
  later = each(remark, recording(0, author: "ann"), recording(0, author: "bo"))
  expect essay_with([recording(2), later]).days_recorded("ann") == 2
}

test "no days are recorded without a submission, a comment or the sentence" {
  plain = Comment { author: "teacher", text: explanation }
  expect essay_with([recording(2), plain]).days_recorded(each("ann", "bo", "cy")) == 0
}

fn left_after(recorded: [Int]) -> Int {
  terms = FreeLateDays { per_student: 3, per_assignment: 2, assignments: [] }
  Ledger { terms, assignments: recorded.map(used => essay_with([recording(used)])) }.days_left(
    "ann"
  )
}

test "the days left are those that no assignment records, and never fewer than none" {
  expect left_after([]) == 3
  expect left_after([1, 0, 1]) == 1
  expect left_after([2, 2]) == 0
  expect left_after([Int.max_value(), Int.max_value()]) == 0
}
