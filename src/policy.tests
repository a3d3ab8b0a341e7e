import ./samples { usual_policy }

fn score_after(lateness: Duration) -> Points { usual_policy.assess(90, 100, lateness).score }

test "work loses nothing up to the last moment of the grace window" {
  expect usual_policy.assess(90, 100, each(-48h, 0s))
    == Assessment { standing: :on_time, score: 90 }
  expect usual_policy.assess(90, 100, each(1us, 15m))
    == Assessment { standing: :within_grace, score: 90 }
}

test "a part of a day counts as a day, from the deadline and not from the end of the grace" {
  expect score_after(15m + 1us) == 80
  expect score_after(24h) == 80
  expect score_after(24h + 1us) == 70
  expect score_after(48h) == 70
}

test "the deduction stops at the cap, up to the last moment before the cutoff" {
  expect usual_policy.assess(90, 100, 49h)
    == Assessment { standing: :late(Penalty { days: 3, percent: 25, is_capped: true }), score: 65 }
  expect score_after(24h * 7) == 65
}

test "work gets a zero after the cutoff" {
  expect usual_policy.assess(90, 100, each(24h * 7 + 1us, 24h * 3_000_000))
    == Assessment { standing: :past_cutoff, score: 0 }
}

test "a penalty that's more than the raw score leaves zero" {
  expect usual_policy.assess(4, 100, 1h).score == 0
}

test "a deduction is rounded in the student's favor" {
  expect usual_policy.assess(9.99, 9.99, 1h).score == 9
}

test "extra credit is kept, and the largest score doesn't overflow" {
  expect usual_policy.assess(110, 100, 1h).score == 100

  largest: Points = Hundredths.units(Int.max_value())
  expect usual_policy.assess(largest, largest, 1h).score.units
    == Int.max_value() - Int.max_value() / 10
}

test "the score matches charging one day at a time" (
  policy: Policy,
  raw_cents: u16,
  possible_cents: u16,
  minutes_late: u16,
) {
  var percent = 0, minutes_left = Int(minutes_late)
  while minutes_left > 0 {
    percent = min(percent + policy.percent_per_day.units, policy.cap_percent.units)
    minutes_left -= 1440
  }

  var expected = max(Int(raw_cents) - Int(possible_cents) * percent / 10_000, 0)
  if minutes_late <= policy.grace_minutes { expected = raw_cents }
  if Int(minutes_late).ceil_div(1440) > policy.cutoff_days { expected = 0 }

  raw: Points = Hundredths.units(raw_cents)
  possible: Points = Hundredths.units(possible_cents)
  expect policy.assess(raw, possible, 1m * minutes_late).score.units == expected

  zoned = Policy { ..policy, time_zone: "America/New_York" }
  expect zoned.assess(raw, possible, 1m * minutes_late).score.units == expected
}

// Returns the score for a raw 90, and the free days that it uses.
fn with_two_free_days(lateness: Duration, policy: Policy = usual_policy) -> (Points, Int) {
  assessment = policy.assess(90, 100, lateness, max_free_days: 2)
  (assessment.score, assessment.free_days())
}

test "only the late days that aren't free are charged" {
  expect with_two_free_days(each(15m + 1us, 24h)) == (90, 1)
  expect with_two_free_days(48h) == (90, 2)
  expect with_two_free_days(48h + 1us) == (80, 2)
  expect with_two_free_days(96h) == (70, 2)
}

test "free days move neither the grace window nor the cutoff" {
  expect with_two_free_days(each(-1h, 15m)) == (90, 0)
  expect with_two_free_days(48h + 15m) == (80, 2)
  expect with_two_free_days(24h + 1us, Policy { ..usual_policy, cutoff_days: 1 }) == (0, 0)
}

test "no free days are used if they wouldn't lower the percentage lost" {
  expect with_two_free_days(96h + 1us) == (65, 0)
  expect with_two_free_days(96h, Policy { ..usual_policy, cap_percent: 20 }) == (70, 0)
  expect with_two_free_days(1h, Policy { ..usual_policy, cap_percent: 0 }) == (90, 0)
  expect with_two_free_days(1h, Policy { ..usual_policy, percent_per_day: 0 }) == (90, 0)
}

expect usual_policy.assess(90, 100, 24h * 7, Int.max_value()).free_days() == 7
