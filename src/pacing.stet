// Sends calls no faster than the learning system wants them, and tries again where that's safe.
import backoff
import rate_limit
import web
import ./replies
import ./rules
import ./settling { Settling }

pub locked port Pace = rate_limit.Limiter

pub type CallsPerSecond = Int where 1 <= it <= 1000

const max_attempts = 6

// A write that was only queued, or wasn't confirmed, may still be saved this much later, even if
// its retry has been. A run that came meanwhile would miss it, or have its own post undone.
const longest_write_delay = 30s

pub fn limiter(rate: CallsPerSecond) -> rate_limit.Limiter {
  rate_limit.Limiter.new(rate_limit.WindowLimit { n: rate, per: 1s })
}

// `may_be_done` covers every attempt, since a retry can be refused after an earlier try was saved.
pub data Attempts { latest: web.SendResult, may_be_done: Bool }

// A wait is kept by the limiter and not by this call, so it also holds back the next call if this
// one isn't tried again.
pub fn send(api: web.Client, path: Url, request: web.Request) -> Attempts {
  claim before web.Client.send(client, _, attempt) {
    identical(client, api) and identical(attempt, request)
  }

  // Each attempt has a turn of its own from the limiter.
  claim before web.Client.send(_, _, _) {
    last rate_limit.wait_for_turn returned _
      and after web.Client.send returned _ { rate_limit.wait_for_turn returned _ }
  }

  // A wait that's asked for goes to the limiter before the next turn, and outlasts this call.
  claim before rate_limit.wait_for_turn(_, _) { has_kept_every_wait() }
  claim has_kept_every_wait()

  // A comment is sent again only if no earlier attempt can have been saved.
  claim before web.Client.send(_, _, _) {
    request.method != "POST" or every web.Client.send returned earlier { earlier.shows_not_done() }
  }

  // No write is sent again after a 2xx, whatever that held.
  claim before web.Client.send(_, _, _) {
    not request.is_write() or every web.Client.send returned earlier { not rules.is_2xx(earlier) }
  }

  claim web.Client.send.calls.size <= 6

  // The run stays for every try at a write, unless its reply settles whether it was saved.
  claim after web.Client.send returned sent {
    not request.is_write()
      or rules.shows_saved(sent)
      or sent.shows_not_done()
      or Settling.hold_for(30s) called
  }

  var attempts = 0, may_be_done = false
  loop {
    invariant attempts == web.Client.send.calls.size and attempts < max_attempts

    rate_limit.wait_for_turn(Pace) catch reason {
      return Attempts { latest: :not_sent(:no_turn(reason)), may_be_done }
    }

    sent = api.send(path, request)
    attempts += 1
    if replies.requested_wait(sent, Clock.now()) is some(wait) {
      Log.line("the learning system asked for a wait of {wait}")
      Pace.pause(wait)
      Settling.hold_for(wait)
    }

    if not sent.shows_not_done() {
      may_be_done = true
      if request.is_write() and not replies.is_saved(sent) {
        Settling.hold_for(longest_write_delay)
      }
    }

    so_far = Attempts { latest: sent, may_be_done }
    if not replies.is_temporary_failure(request, sent) { return so_far }
    Pace.pause(backoff.delay_after(attempts, first: 1s, longest: 30s))
    if attempts == max_attempts or not replies.is_safe_to_repeat(request, sent) { return so_far }
  }
}

spec fn has_kept_every_wait() -> Bool {
  after web.Client.send returned sent {
    any replies.requested_wait(given, _) returned asked {
      identical(given, sent)
        and if asked is some(wait) { Pace.pause(wait) called and Settling.hold_for(wait) called }
    }
  }
}
