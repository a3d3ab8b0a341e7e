import tzdata
import zone
import ./coursework { Extension }
import ./marking { Allowance, mark_student, mark_with }
import ./samples { due, essay, moment, usual_policy }

fn comment_after(lateness: Duration, raw: Points = 87.5) -> Text {
  mark_student(usual_policy, essay([]), "ann", due + lateness, raw).comment
}

test "a late student is told the times, the days and the deduction" {
  expect comment_after(26h)
    == "Grade after the late policy: 67.5 out of 100. "
      + "You submitted on 2027-02-02 at 19:00:00 UTC, "
      + "and the deadline was 2027-02-01 at 17:00:00 UTC. "
      + "That counts as 2 late days, at 10% of the possible points a day, "
      + "so your raw score of 87.5 was lowered by 20."
}

test "each standing has its own explanation" {
  expect comment_after(0s).ends_with("That's on time, so nothing was deducted.")
  expect comment_after(15m).ends_with("grace window of 15 minutes, so nothing was deducted.")
  expect comment_after(72h).ends_with("capped at 25%, so your raw score of 87.5 was lowered by 25.")
  expect comment_after(200h)
    .ends_with("final cutoff, 7 days after the deadline, so your raw score of 87.5 became 0.")
}

test "the comment gives the points that were really lost" {
  expect comment_after(1h, raw: 4).ends_with("your raw score of 4 was lowered by 4.")
}

test "a comment announces its own score and no other" (raw: Points, other: Points, hours: u8) {
  given = mark_student(usual_policy, essay([]), "ann", due + 1h * hours, raw)
  expect is_from_syncer(given.comment) and announces(given.comment, given.score)
  expect announces(given.comment, other) == (other == given.score)
}

expect not announces(comment_after(0s, raw: 87.5), 87)

test "a comment gives back its submission's time" (
  ms: Int,
  micros: u16,
  raw: Points,
  is_extended: Bool,
) {
  whole_ms = Moment.from_ms(time.min_millis + ms.floor_mod(time.max_millis - time.min_millis + 1))
  work = essay([], if is_extended { [Extension { student: "ann", due_at: due + 24h }] } else { [] })
  comment = mark_student(usual_policy, work, "ann", whole_ms + 1us * (micros % 1000), raw).comment
  expect submission_time(comment) == whole_ms
}

// These are in learning systems already, so they have to be read even if the wording changes.
test "a comment that was posted before gives its submission's time" {
  (clock, lateness) = each(("17:00:00", 0s), ("17:00:00.600", 600ms))
  comment = "Grade after the late policy: 90 out of 100. "
    + "You submitted on 2027-02-01 at {clock} UTC, "
    + "and the deadline was 2027-02-03 at 12:00:00 UTC. That's on time, so nothing was deducted."
  expect submission_time(comment) == due + lateness
}

test "a comment that was reworded gives no time" {
  rest = each("", "You submitted on time.", "You submitted on Monday at 11:00:00 UTC.")
  expect submission_time("Grade after the late policy: 90 out of 100. {rest}") is none
}

test "a student is told which late days were free, which were charged and how many are left" {
  expect mark_with(3, 49h).comment
    == "Grade after the late policy: 80 out of 100. "
      + "You submitted on 2027-02-03 at 18:00:00 UTC, "
      + "and the deadline was 2027-02-01 at 17:00:00 UTC. "
      + "That counts as 3 late days: 2 free and 1 charged, at 10% of the possible points a day, "
      + "so your raw score of 90 was lowered by 10. Free late days: 2 used here, 1 left."
}

test "each standing ends with the record" {
  (available, lateness, ending) = each(
    (3, 0s, "on time, so nothing was deducted. Free late days: 0 used here, 3 left."),
    (3, 15m, "15 minutes, so nothing was deducted. Free late days: 0 used here, 3 left."),
    (1, 1h, "1 free and 0 charged, so nothing was deducted. Free late days: 1 used here, 0 left."),
    (0, 1h, "was lowered by 10. Free late days: 0 used here, 0 left."),
    (3, 97h, "was lowered by 25. Free late days: 0 used here, 3 left."),
    (3, 200h, "became 0. Free late days: 0 used here, 3 left."),
  )
  expect mark_with(available, lateness).comment.ends_with(ending)
}

test "a comment gives back its record, beside its score and its time" (
  policy: Policy,
  allowance: Allowance?,
  hours: u8,
  raw: Points,
) {
  time_zone: ZoneName? = each(none, some("America/New_York"))
  given =
    mark_student(Policy { ..policy, time_zone }, essay([]), "ann", due + 1h * hours, raw, allowance)
  expect day_record(given.comment) == given.record
  expect announces(given.comment, given.score)
  expect submission_time(given.comment) == due + 1h * hours
}

test "a record still counts after the teacher has added to it" {
  comment = mark_with(3, 25h).comment
  expect day_record("{comment}{each("\n", " Note: well done.")}") == DayRecord { used: 2, left: 1 }
  expect day_record("{comment} Free late days: 1 used here, 2 left.")?.used == 1
}

test "a sentence that the syncer couldn't have written records nothing" {
  used = each("", "two", "-1", "+1", "1.5", "99999999999999999999")
  expect day_record("Free late days: {used} used here, 1 left.") is none
  expect day_record(each("Free late days: 2", "2 used here, 1 left.")) is none
}

fn comment_in(time_zone: ZoneName, submitted_at: Moment) -> Text {
  mark_student(Policy { ..usual_policy, time_zone }, essay([]), "ann", submitted_at, 90).comment
}

test "a comment gives what the zone's clocks showed, and gives the moment back" {
  (at, shown) = each(
    ("2027-03-14T06:59:59.999Z", "2027-03-14 at 01:59:59.999 America/New_York"),
    ("2027-03-14T07:00:00Z", "2027-03-14 at 03:00:00 America/New_York"),
    ("2127-07-01T12:00:00Z", "2127-07-01 at 08:00:00 America/New_York"),
    ("1800-01-01T12:00:00Z", "1800-01-01 at 07:03:58 America/New_York"),
    ("2027-01-15T12:00:00Z", "2027-01-16 at 01:45:00 Pacific/Chatham"),
    ("2027-07-15T12:00:00Z", "2027-07-16 at 00:45:00 Pacific/Chatham"),
    ("2027-01-01T00:00:00Z", "2026-12-31 at 19:00:00 Etc/GMT+5"),
    ("2027-01-01T00:00:00Z", "2027-01-01 at 00:00:00 Etc/UTC"),
  )
  comment = comment_in(shown.words().list()[3], moment(at))
  expect comment.contains("You submitted on {shown}, and")
  expect submission_time(comment) == moment(at)
}

test "a comment in any zone gives back its submission's time" {
  for name in tzdata.names() {
    for submitted_at in [due + 600ms, due + 24h * 150] {
      expect submission_time(comment_in(name, submitted_at)) == submitted_at
    }
  }
}

test "a comment gives back its submission's time around each change of any zone's clocks" {
  for name in tzdata.names() {
    zone_rules = tzdata.load(name) else panic("that's a zone's name")
    var change = moment("2010-01-01T00:00:00Z")
    while zone_rules.next_change(change) is some(next) and next < moment("2030-01-01T00:00:00Z") {
      change = next
      for gap in [-1h, -1ms, 0s, 1h - 1ms, 1h] {
        expect submission_time(comment_in(name, change + gap + 999us)) == change + gap
      }
    }
  }
}

// Reads the time that follows `lead` as a student would, without the syncer's own code. `note` has
// to be there just when that's the second time that the clocks showed it.
fn moment_after(lead: Str, note: Str, comment: Str, zone_rules: zone.Zone) -> Moment {
  (_, some(rest)) = comment.cut_text(lead) else panic("each comment gives both times")
  shown = moment("{rest[..10]}T{rest[14..22]}Z")
  match zone_rules.to_moment(zone.LocalTime {
    date: time.date(shown),
    time: time.time_of_day(shown),
  }) {
    :ambiguous(first, second) => if comment.contains(note) { second } else { first }
    :unique(only) if not comment.contains(note) => only
    else => panic("the clocks never showed that")
  }
}

test "a student can work out both moments from a comment, around each change of any zone's clocks" {
  gaps = [-1h, -1s, 0s, 1h - 1s, 1h]
  for time_zone in tzdata.names() {
    zone_rules = tzdata.load(time_zone) else panic("that's a zone's name")
    var change = moment("2027-01-01T00:00:00Z")
    while zone_rules.next_change(change) is some(next) and next < moment("2028-01-01T00:00:00Z") {
      change = next
      for due_at in gaps.map(gap => change + gap) {
        var work = essay([], [Extension { student: "bo", due_at }])
        work.assignment.due_at = due_at
        for (student, submitted_at) in [("ann", change - 1s), ("ann", change), ("bo", change)] {
          comment = mark_student(
            Policy { ..usual_policy, time_zone },
            work,
            student,
            submitted_at,
            90,
          ).comment
          expect moment_after("submitted on ", "You submitted after", comment, zone_rules)
            == submitted_at
          expect moment_after("deadline was ", "The deadline was after", comment, zone_rules)
            == due_at
          expect submission_time(comment) == submitted_at
        }
      }
    }
  }
}

test "only work from the second time that the clocks showed its time is told so" {
  (at, is_told) =
    each(("05:59:59.999", false), ("06:00:00", true), ("06:59:59.999", true), ("07:00:00", false))
  comment = comment_in("America/New_York", moment("2027-11-07T{at}Z"))
  note = if is_told { " You submitted after the clocks went back." } else { "" }
  expect comment.contains("was 2027-02-01 at 12:00:00 America/New_York.{note} That's past")
}

// Some systems say "no deadline" with the last second of 9999.
test "a time that a zone would take outside the years 0 to 9999 is given in UTC" {
  (time_zone, at, shown) = each(
    ("America/New_York", "0000-01-01T04:59:59Z", "0000-01-01 at 00:03:57 America/New_York"),
    ("America/New_York", "0000-01-01T00:00:00Z", "0000-01-01 at 00:00:00 UTC"),
    ("Asia/Kolkata", "9999-12-31T18:29:59Z", "9999-12-31 at 23:59:59 Asia/Kolkata"),
    ("Asia/Kolkata", "9999-12-31T23:59:59Z", "9999-12-31 at 23:59:59 UTC"),
  )
  comment = comment_in(time_zone, moment(at))
  expect comment.contains("You submitted on {shown}, and")
  expect submission_time(comment) == moment(at)
}

test "a time that no zone's clocks showed isn't read back" {
  shown = each("12:00:00 America/Springfield", "02:30:00 America/New_York", "12:00:00")
  expect submission_time("You submitted on 2027-03-14 at {shown}, and") is none
}

expect submission_time("You submitted on 2027-02-01 at 17:00:00 UTC. See me.") == due
expect submission_time("You submitted on 2027-02-01 at 17:00 UTC, and") is none
