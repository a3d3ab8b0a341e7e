import ./marking { mark_with }

test "only the days left may differ in a comment that stands for a mark" {
  given = mark_with(3, 97h)
  expect stands_for(mark_with(each(3, 0, 10), 97h).comment, given)

  (own, other) = each(
    ("0 used", "1 used"),
    ("UTC", "GMT"),
    (", 3 left.", ""),
    (" Free late days: 0 used here, 3 left.", ""),
  )
  expect not stands_for(given.comment.replace(own, other), given)
}
