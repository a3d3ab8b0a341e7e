import ./samples { due, essay }

fn anns_deadline(extensions: [Extension]) -> Deadline { essay([], extensions).deadline_for("ann") }

test "another student's extension doesn't move the deadline" {
  expect anns_deadline([]) == Deadline { at: due, is_extended: false }
  expect anns_deadline([Extension { student: "bo", due_at: due + 48h }])
    == Deadline { at: due, is_extended: false }
}

test "the latest extension counts, in whatever order they're listed" {
  shorter = Extension { student: "ann", due_at: due + 24h }
  longer = Extension { student: "ann", due_at: due + 72h }
  expected = Deadline { at: due + 72h, is_extended: true }
  expect anns_deadline([shorter, longer]) == expected
  expect anns_deadline([longer, shorter, longer]) == expected
}

test "an extension counts even if it's before the original deadline" {
  expect anns_deadline([Extension { student: "ann", due_at: due - 24h }])
    == Deadline { at: due - 24h, is_extended: true }
}
