// late-sync --course ID --assignment ID --policy FILE --scores FILE [--dry-run] [--rate N]
//
// Applies a course's late policy to one assignment's raw scores, and posts the grades. LMS_URL says
// where the learning system is, and LMS_TOKEN is the teacher's token for it.
import cli
import io
import json
import web
import ./gradebook { Gradebook }
import ./lms
import ./pacing { CallsPerSecond, Pace }
import ./plan
import ./policy { Policy }
import ./scores { RawScores }
import ./settling
import ./sync

// Every grade goes through the function that posts its comment first, and every call is paced.
claim never uses Gradebook except [gradebook.publish]
claim never uses lms.Client.write except [Gradebook]
claim never uses network except [pacing.send]

// Applies late penalties to raw scores, and posts the grades. Set LMS_URL and LMS_TOKEN first.
data Options {
  course: Text,              // the course's id in the learning system
  assignment: Text,          // the assignment's id
  policy: cli.File,          // the course's late policy, as JSON
  scores: cli.File,          // the raw scores, as CSV with the columns student and score
  dry_run: Bool,             // print what would change, and post nothing
  rate: CallsPerSecond = 5,  // make at most N calls a second
}

Options is cli.Cli { course as "--course ID", assignment as "--assignment ID" }

type Failure = needs_attention(LogLine) | bad_input(LogLine) | cannot_fetch(LogLine)

fn read_policy(file: cli.File) -> Policy {
  json.decode_strict<Policy>(io.read(file.path())) catch e {
    fail Failure.bad_input("can't read the policy: {e}")
  }
}

fn read_scores(file: cli.File) -> RawScores {
  scores.parse(io.read_text(file.path())) catch e {
    fail Failure.bad_input("can't read the scores: {e}")
  }
}

fn run(options: Options) {
  claim before web.Client.send(_, _, request) {
    if options.dry_run { request.method == "GET" }
  }

  late_policy = read_policy(options.policy)
  raw_scores = read_scores(options.scores)
  api = web.from_env(url: "LMS_URL", bearer: "LMS_TOKEN") catch e { fail Failure.bad_input("{e}") }
  school = lms.Client { api, course: options.course, assignment: options.assignment }

  work = school.fetch() catch e {
    fail Failure.cannot_fetch("can't fetch the assignment, so nothing was posted: {e}")
  }

  entries = plan.make(late_policy, work, raw_scores)
  count = with Gradebook = school { sync.run(entries, options.dry_run) }
  if count > 0 {
    fail Failure.needs_attention("students who need attention: {count}")
  }
}

// Returns the exit code.
fn run_and_report(options: Options) -> u8 {
  run(options) catch failure {
    return match failure {
      :needs_attention(message) => io.report(1, "late-sync: {message}")
      :bad_input(message) => io.report(2, "late-sync: {message}")
      :cannot_fetch(message) => io.report(3, "late-sync: {message}")
    }
  }

  0
}

fn main() -> u8 {
  options = cli.read<Options>("late-sync") catch e { return cli.report(e) }
  exit_code = with Pace = pacing.limiter(options.rate) { run_and_report(options) }
  settling.wait()
  exit_code
}
