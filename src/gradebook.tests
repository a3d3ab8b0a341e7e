import ./marking { Mark }
import ./plan { Posts }

data Agreeable {}

Agreeable is Gradebook {
  fn post_comment(self, _student: Str, _text: Str) -> Gradebook.post_comment { :accepted }
  fn post_grade(self, _student: Str, _score: Points) -> Gradebook.post_grade { :accepted }
  fn check_health(self) -> Gradebook.check_health { :up }
}

with Gradebook = Agreeable {}

const refusal = Problem { reason: "no", cause: :rejection, is_in_doubt: false }

fn publish_for_ann(posts: Posts) {
  mark = Mark { score: 80, comment: "Late." }
  publish("ann", Change { previous_grade: none, mark, posts })
}

test "the grade follows its comment" {
  publish_for_ann(:comment_and_grade)
  expect Gradebook.post_grade("ann", 80) called
  expect before Gradebook.post_grade(student, _) {
    Gradebook.post_comment(student, "Late.") returned :accepted
  }
}

test "any answer but acceptance holds the grade back" {
  Gradebook.post_comment.answer_next(each(:failed(refusal), :timed_out, :canceled, :malformed))
  expect publish_for_ann(:comment_and_grade) fails NotPosted.comment(_)
  expect Gradebook.post_grade never called
}

test "a grade that's refused is reported" {
  Gradebook.post_grade.answer_next(:failed(refusal))
  expect publish_for_ann(:comment_and_grade) fails NotPosted.grade(refusal)
}

test "a comment that was accepted earlier isn't repeated" {
  publish_for_ann(:grade_only)
  expect Gradebook.post_comment never called and Gradebook.post_grade called
}

test "a corrected comment leaves the grade alone" {
  publish_for_ann(:comment_only)
  expect Gradebook.post_comment called and Gradebook.post_grade never called
}
