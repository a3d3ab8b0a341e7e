// late-sync --course ID --assignment ID --policy FILE --scores FILE [--dry-run] [--rate N]
// late-sync --course ID --policy FILE --balances [--rate N]
//
// Applies a course's late policy to one assignment's raw scores, and posts the grades, or prints
// each student's free late days. LMS_URL says where the learning system is, and LMS_TOKEN is the
// teacher's token for it.
import cli
import io
import web
import ./failure { Failure }
import ./fetching
import ./gradebook { Gradebook }
import ./inputs
import ./ledger { Ledger }
import ./lms
import ./pacing { CallsPerSecond, Pace }
import ./plan { Entry }
import ./report
import ./rules
import ./settling
import ./sync { Summary }

// Every grade goes through the function that posts its comment first, and every call is paced.
claim never uses Gradebook except [gradebook.publish, Gradebook.check_health]
claim never uses lms.Client.write except [Gradebook.post_comment, Gradebook.post_grade]
claim never uses network except [pacing.send]

// These leave no way to the learning system that the claims below and in src/pacing.stet don't see.
claim never uses network except [web.Client.send]

claim never uses pacing.send except [
  lms.Client.fetch,
  lms.Client.fetch_submissions,
  lms.Client.check_health,
  lms.Client.write,
]

// A redirect that was followed would be a call without a turn, and a sign-in page's 200 would then
// pass for a post's.
claim before web.Client.send(_, _, request) { request.max_redirects == 0 }

// The library's own retries would get no turn, and go beyond the six tries.
claim before web.Client.send(api, _, _) { api.retry is none }

// Any other way to print ends the program if the pipe is closed, with the posts unfinished.
claim never uses Stdout except [io.write_stdout, cli.read, cli.report]

// No student is posted to twice in the whole run.
claim before gradebook.publish(student, _) { gradebook.publish(student, _) never called }

// A student only ever gets the grade that they earned, after its comment, and only if it's news.
claim before lms.Client.post_grade(school, student, score) {
  last fetching.fetch_snapshot(source) returned seen
    and identical(source, school)
    and rules.may_post_grade(seen, student, score)
}

// They only ever get the comment for that grade, and only if it's news too.
claim before lms.Client.post_comment(school, student, text) {
  last fetching.fetch_snapshot(source) returned seen
    and identical(source, school)
    and rules.may_post_comment(seen, student, text)
}

// What they earned goes by the teacher's own policy and scores.
claim before fetching.fetch_snapshot(_, given_policy, given_scores) {
  last inputs.read_policy returned late_policy
    and given_policy == late_policy
    and last inputs.read_scores returned raw_scores
    and identical(given_scores, raw_scores)
}

// Applies late penalties to raw scores, and posts the grades. Set LMS_URL and LMS_TOKEN first.
// Give --assignment and --scores, or else --balances.
data Options {
  course: Text,              // the course's id in the learning system
  assignment: Text?,         // the assignment's id
  policy: cli.File,          // the course's late policy, as JSON
  scores: cli.File?,         // the raw scores, as CSV: student, score, and optionally submitted_at
  dry_run: Bool,             // print what would change, and post nothing
  balances: Bool,            // print each student's free late days, in place of a sync
  rate: CallsPerSecond = 5,  // make at most N calls a second
}
  where balances or assignment is not none, "--assignment is needed",
    balances or scores is not none, "--scores is needed",
    not balances or (assignment is none and scores is none),
    "--balances can't go with --assignment or --scores"

Options is cli.Cli { course as "--course ID", assignment as "--assignment ID" }

fn print_balances(options: Options) {
  claim before web.Client.send(_, _, request) { request.method == "GET" }

  terms = inputs.read_policy(options.policy).free_late_days
    else fail Failure.bad_input("--balances needs a policy that has free_late_days")
  assignments = fetching.fetch_listed(inputs.read_settings(), options.course, terms.assignments)
  io.write_stdout(report.balances(Ledger { terms, assignments })) catch e {
    Log.line("can't print the balances: {e}")
    fail Failure.report_lost
  }
}

fn run(options: Options, assignment: Str, scores_file: cli.File) {
  claim before web.Client.send(_, _, request) {
    if options.dry_run { request.method == "GET" }
  }

  // A run posts only to its own assignment, with the free days that the policy gives that one.
  claim before lms.Client.post_comment(school, _, _) { is_for(school, options.course, assignment) }
  claim before lms.Client.post_grade(school, _, _) { is_for(school, options.course, assignment) }
  claim before fetching.fetch_snapshot(school, _, _) { is_for(school, options.course, assignment) }

  // A run succeeds, or just loses its report, only if nobody is held back. After a real one, every
  // raw score's grade is in place.
  claim if succeeds or fails Failure.report_lost {
    last fetching.fetch_snapshot returned seen and every student, _ in seen.scores {
      not rules.is_held_back(seen, student)
        and (options.dry_run or rules.is_in_place(seen, student))
    }
  }

  // Students only need attention if a post failed, or one of them is held back.
  claim if fails Failure.needs_attention(_) {
    gradebook.publish failed _
      or (last fetching.fetch_snapshot returned seen
        and any student, _ in seen.scores { rules.is_held_back(seen, student) })
  }

  late_policy = inputs.read_policy(options.policy)
  raw_scores = inputs.read_scores(scores_file)
  school = lms.Client { api: inputs.read_settings(), course: options.course, assignment }
  seen = fetching.fetch_snapshot(school, late_policy, raw_scores)
  summary = carry_out(school, plan.make(seen), options.dry_run)
  if summary.needing_attention > 0 {
    fail Failure.needs_attention("students who need attention: {summary.needing_attention}")
  }

  if summary.is_report_lost { fail Failure.report_lost }
}

fn carry_out(school: lms.Client, entries: [Entry], is_dry_run: Bool) -> Summary {
  proved require plan.has_each_student_once(entries)

  // sync.run claims this of any Gradebook, and the claims above need it of the learning system.
  claim if result.needing_attention == 0 and not is_dry_run {
    every entry in entries {
      if entry.verdict is :change(change) { rules.was_carried_out(entry.student, change) }
    }
  }

  with Gradebook = school { sync.run(entries, is_dry_run) }
}

spec fn is_for(school: lms.Client, course: Str, assignment: Str) -> Bool {
  school.course == course and school.assignment == assignment
}

// Returns the exit code.
fn run_and_report(options: Options) -> u8 {
  {
    inputs.check_id("--course", options.course)
    if options.assignment is some(assignment) { inputs.check_id("--assignment", assignment) }
    match (options.assignment, options.scores) {
      (some(assignment), some(scores_file)) => run(options, assignment, scores_file)
      else => print_balances(options)
    }
  } catch e {
    return match e {
      :needs_attention(message) => io.report(1, "late-sync: {message}")
      :bad_input(message) => io.report(2, "late-sync: {message}")
      :cannot_fetch(message) => io.report(3, "late-sync: {message}")
      :report_lost => io.report(4, "late-sync: nobody needs attention, but the report was lost")
    }
  }

  0
}

fn main() -> u8 {
  // Once the options have been read, the exit code is 0 just when the run succeeded.
  claim if last cli.read<Options> returned options {
    if options.balances {
      run never called
        and (result == 0) == (print_balances returned _)
        and (result == 4) == (print_balances failed Failure.report_lost)
    } else {
      (result == 0) == (run returned _) and (result == 4) == (run failed Failure.report_lost)
    }
  }

  claim if result != 0 and result != 1 and result != 4 {
    lms.Client.post_comment never called and lms.Client.post_grade never called
  }

  // However the run ends, it stays for its waits.
  claim after run_and_report returned _ { settling.wait returned _ }

  claim before run(given, assignment, scores_file) {
    last cli.read<Options> returned options
      and identical(options, given)
      and options.assignment == assignment
      and options.scores is some(file)
      and identical(file, scores_file)
  }

  options = cli.read<Options>("late-sync") catch e { return cli.report(e) }
  exit_code = with Pace = pacing.limiter(options.rate) { run_and_report(options) }
  settling.wait()
  exit_code
}
