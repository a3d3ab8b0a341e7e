// Reads and checks what the teacher gives the command, before any call is made.
import cli
import io
import json
import web
import ./failure { Failure }
import ./ids
import ./policy { Policy }
import ./scores { RawScores }

// `source` says where the teacher gave the id.
pub fn check_id(source: LogLine, id: Str) {
  claim if fails { fails Failure.bad_input(_) }

  ids.check(id) catch e { fail Failure.bad_input("{source}: {e}") }
}

pub fn read_policy(file: cli.File) -> Policy {
  claim if fails { fails Failure.bad_input(_) }

  late_policy = json.decode_strict<Policy>(io.read(file.path())) catch e {
    fail Failure.bad_input("can't read the policy: {e}")
  }

  if late_policy.free_late_days is some(terms) {
    for assignment in terms.assignments { check_id("the policy's free_late_days", assignment) }
  }

  late_policy
}

pub fn read_scores(file: cli.File) -> RawScores {
  claim if fails { fails Failure.bad_input(_) }

  scores.parse(io.read_text(file.path())) catch e {
    fail Failure.bad_input("can't read the scores: {e}")
  }
}

pub fn read_settings() -> web.Client {
  claim if succeeds { result.retry is none } else { fails Failure.bad_input(_) }

  web.from_env(url: "LMS_URL", bearer: "LMS_TOKEN") catch e { fail Failure.bad_input("{e}") }
}
