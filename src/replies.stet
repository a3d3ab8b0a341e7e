// What a reply from the learning system means: whether it accepts a post, why it doesn't, and
// whether to wait or try again.
import json
import time
import web

// Why a post wasn't accepted. `is_in_doubt` means that it may have been saved anyway.
pub data Problem { reason: Text, cause: Cause, is_in_doubt: Bool }

// What a failed post says about the next student's.
pub type Cause =
  | rejection     // Only this post was refused.
  | server_error  // A 5xx, which may be an outage or may be just this student's.
  | outage        // The cause isn't this student's, so the next post will probably fail too.

// Returns none if `sent`, the reply to a write's last try, accepts it. `may_be_done` says whether
// any of the tries may have been saved.
pub fn problem_with(request: web.Request, sent: web.SendResult, may_be_done: Bool) -> Problem? {
  if is_accepted(sent) { return none }
  if is_2xx(sent) {
    detail = if sent is :response(_) { ", but not with JSON" } else { "" }
    return Problem { reason: "{sent.describe()}{detail}", cause: :outage, is_in_doubt: true }
  }

  Problem { reason: sent.describe(), cause: cause_of(request, sent), is_in_doubt: may_be_done }
}

fn cause_of(request: web.Request, sent: web.SendResult) -> Cause {
  if is_server_error(sent) { return :server_error }
  if sent.status() == 401 or is_temporary_failure(request, sent) { :outage } else { :rejection }
}

// Only a whole 2xx reply that's empty or JSON confirms a write, since a sign-in page may come as a
// 200, or behind a redirect.
fn is_accepted(sent: web.SendResult) -> Bool {
  :response(response) = sent else return false
  is_2xx(sent) and not response.truncated and (response.body.is_empty() or is_json(response.body))
}

// A 202 accepts a write, but has only queued it.
pub fn is_saved(sent: web.SendResult) -> Bool { is_accepted(sent) and sent.status() != 202 }

pub fn is_temporary_failure(request: web.Request, sent: web.SendResult) -> Bool {
  match web.verdict(request, sent) {
    :retry(_) | :busy(_) | :outcome_unknown(_) => true
    :done(_) | :give_up(_, _) => false
  }
}

// A POST that may have been saved isn't sent again, or the student could get a comment twice. Nor
// is any write that got a 2xx.
pub fn is_safe_to_repeat(request: web.Request, sent: web.SendResult) -> Bool {
  if request.is_write() and is_2xx(sent) { return false }
  request.method != "POST" or sent.shows_not_done()
}

// A date in Retry-After is on the learning system's clock, so it's measured from the reply's own
// date if there is one. From a clock that runs fast, the wait would be cut short.
pub fn requested_wait(sent: web.SendResult, now: Moment) -> Duration? {
  :response(response) = sent else return none
  their_now = time.parse_http(response.header("date") else "", now) else now
  response.retry_after(their_now, limit: forever)
}

// A 503 with Retry-After is a slow-down, and not an error.
fn is_server_error(sent: web.SendResult) -> Bool {
  is_slow_down = sent is :response(response)
    and response.status == 503
    and response.header("retry-after") is not none
  sent.status() is some(500..=599) and not is_slow_down
}

fn is_2xx(sent: web.SendResult) -> Bool { sent.status() is some(200..=299) }

fn is_json(body: [u8]) -> Bool {
  any_json = json.Options { allow_duplicates: true, keep_deeper_raw: true }
  _ = json.parse_with(body, any_json) catch _ { return false }
  true
}
