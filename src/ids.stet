// Checks the teacher's ids as they're read. Each goes into the path of a call, and a dry run
// wouldn't otherwise find out that a student's can't.
import web/paths

pub data Unusable { id: Text }

pub Unusable is Shown {
  fn text(self) -> LogLine {
    "{@id} is an unusable id, since it can't be sent in an address"
  }
}

pub fn check(id: Str) {
  // The HTTP client asks both. The second also refuses ids such as %2e, in case the server decodes
  // the path twice.
  path: Url = "/ids/{id}"
  if not (path.is_valid() and paths.is_safe_target(path)) { fail Unusable { id } }
}
