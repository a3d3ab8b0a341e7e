// A course's late policy, and the score that it gives to one piece of work.
import json { Json }
import ./clocks { ZoneName }
import ./ids { AssignmentId }

pub type Points = Hundredths where it >= 0
pub type Percent = Hundredths where 0 <= it <= 100
pub type Hundredths = Decimal(2)
pub type Count = Int where it >= 0, "can't be negative"

// The percentages are of the assignment's possible points. Both times count from the student's own
// deadline. `time_zone` only affects how comments are worded.
pub data Policy is Json {
  grace_minutes: Count,
  percent_per_day: Percent,
  cap_percent: Percent,
  cutoff_days: Count,
  free_late_days: FreeLateDays? = none,
  time_zone: ZoneName? = none,
} where 1m * grace_minutes <= 24h * cutoff_days, "the grace window can't end after the cutoff"

// Each student has `per_student` days to share among the listed assignments.
pub data FreeLateDays is Json { per_student: Count, per_assignment: Count, assignments: Listed }

pub type Listed = List<AssignmentId> where Set.of(it).size == it.size, "can't repeat an id"

pub fn Policy.grace(self) -> Duration { 1m * @grace_minutes }

pub fn Policy.cutoff(self) -> Duration { 24h * @cutoff_days }

pub type Standing = on_time | within_grace | late(Penalty) | past_cutoff

// `days` counts every late day, including the `free_days` that aren't charged.
pub data Penalty { days: Int, free_days: Count = 0, percent: Percent, is_capped: Bool }

pub data Assessment { standing: Standing, score: Points }

pub fn Assessment.free_days(self) -> Count {
  if @standing is :late(penalty) { penalty.free_days } else { 0 }
}

// Returns the number of late days, where a part of a day counts as a whole one.
fn late_days(lateness: Duration) -> Int {
  require lateness > 0s
  claim (result - 1) * (24h).micros() < lateness.micros() <= result * (24h).micros()

  (lateness - 1us) / 24h + 1
}

// Rounds down, in the student's favor, so that rounding can't take a deduction over the cap.
fn share_of(possible: Points, percent: Percent) -> Points {
  claim result.units == possible.units * percent.units / 10_000

  Hundredths.units(Int(i128(possible.units) * percent.units / 10_000))
}

// Scores work that came `lateness` after the student's deadline, which is negative for early work.
// It may use up to `max_free_days`.
pub fn Policy.assess(
  self,
  raw: Points,
  possible: Points,
  lateness: Duration,
  max_free_days: Count = 0,
) -> Assessment {
  claim 0 <= result.score <= raw
  claim if lateness <= 1m * @grace_minutes { result.score == raw }
  claim if lateness > 24h * @cutoff_days {
    result.score == 0
  } else {
    (raw.units - result.score.units) * 10_000 <= possible.units * @cap_percent.units
  }

  // Between the grace window and the cutoff, this is the exact score.
  claim if 1m * @grace_minutes < lateness <= 24h * @cutoff_days {
    percent = percent_lost(self, late_days(lateness) - result.free_days())
    result.score.units == max(raw.units - possible.units * percent / 10_000, 0)
  }

  // Only such work uses free days. It uses all that it can, or none if they'd save nothing.
  claim result.free_days() <= max_free_days
  claim if 1m * @grace_minutes < lateness <= 24h * @cutoff_days {
    late = late_days(lateness)
    most = min(late, max_free_days)
    result.free_days()
      == if percent_lost(self, late - most) < percent_lost(self, late) { most } else { 0 }
  } else {
    result.free_days() == 0
  }

  if lateness <= 0s { return Assessment { standing: :on_time, score: raw } }
  if lateness <= @grace() { return Assessment { standing: :within_grace, score: raw } }
  if lateness > @cutoff() { return Assessment { standing: :past_cutoff, score: 0 } }

  days = late_days(lateness)
  in_full = @penalty(days, free_days: 0)
  reduced = @penalty(days, free_days: min(days, max_free_days))
  penalty = if reduced.percent < in_full.percent { reduced } else { in_full }
  Assessment {
    standing: :late(penalty),
    score: raw - min(share_of(possible, penalty.percent), raw),
  }
}

fn Policy.penalty(self, days: Int, free_days: Count) -> Penalty {
  require free_days <= days

  uncapped = @percent_per_day * (days - free_days)
  percent: Percent = min(uncapped, @cap_percent)
  Penalty { days, free_days, percent, is_capped: uncapped > @cap_percent }
}

// In hundredths of a percent.
spec fn percent_lost(policy: Policy, charged_days: Int) -> Int {
  min(charged_days * policy.percent_per_day.units, policy.cap_percent.units)
}

// No student would have done better with fewer free days, or with none.
pub proof fn free_days_never_lower_a_score(
  policy: Policy,
  raw: Points,
  possible: Points,
  lateness: Duration,
  fewer: Count,
  more: Count,
) {
  require fewer <= more
  claim policy.assess(raw, possible, lateness, fewer).score
    <= policy.assess(raw, possible, lateness, more).score
}

// No student would have done better by handing the same work in later.
pub proof fn waiting_never_pays(
  policy: Policy,
  raw: Points,
  possible: Points,
  sooner: Duration,
  later: Duration,
  free_days: Count,
) {
  require sooner <= later
  claim policy.assess(raw, possible, later, free_days).score
    <= policy.assess(raw, possible, sooner, free_days).score
}

// Of two students who were equally late, the one with the better work never ends up behind.
pub proof fn better_work_never_scores_less(
  policy: Policy,
  worse: Points,
  better: Points,
  possible: Points,
  lateness: Duration,
  free_days: Count,
) {
  require worse <= better
  claim policy.assess(worse, possible, lateness, free_days).score
    <= policy.assess(better, possible, lateness, free_days).score
}
