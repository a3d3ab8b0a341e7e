// The ids of courses, assignments and students, and which of them are unusable. Each goes into the
// path of a call, so the teacher's are checked as they're read. A dry run wouldn't otherwise find
// out that a student's can't be sent.
import web/paths

// These types only refuse a blank id, and leave the rest to `check`. A student whose id can't be
// sent stops nobody, so long as they're only in the learning system.
pub type StudentId = Text where not it.is_empty(), "can't be blank, which is an unusable id"
pub type AssignmentId = Text where not it.is_blank(), "can't be blank, which is an unusable id"

pub data Unusable { id: Text }

pub Unusable is Shown {
  fn text(self) -> LogLine {
    "{@id} is an unusable id, since it can't be sent in an address"
  }
}

// Fails just when the HTTP client would refuse to send a path that has this id in it.
pub fn check(id: Str) {
  // The client only judges whole paths, so this one is made up to hold the id, and is never sent.
  // Any would do where the id is a segment of its own, as it is in each real call.
  path: Url = "/ids/{id}"

  // The client asks both. The second also refuses ids such as %2e, in case the server decodes the
  // path twice.
  if not (path.is_valid() and paths.is_safe_target(path)) { fail Unusable { id } }
}
