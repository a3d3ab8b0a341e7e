// What a time zone's clocks showed at a moment. The zones' rules are built into the program, so the
// machine's own zone and files play no part.
import time { Date, TimeOfDay }
import tzdata
import zone { LocalTime }

const zone_names = Set.of(tzdata.names())

// The set turns other texts away quickly, and the load shows the prover that `read` finds the zone.
pub type ZoneName = Text
  where zone_names.has(it) and tzdata.load(it) is not none,
    "must be an IANA time zone name, such as America/New_York"

// What the clocks of the zone with this name showed, to the millisecond. `is_repeat` means that
// they had gone back, and were showing that time for the second time.
pub data Reading { date: Date, time: TimeOfDay, zone_name: Text, is_repeat: Bool = false }

const utc = "UTC"

// Reads UTC's clocks if no zone is given, or if the zone's year wouldn't have four digits.
pub fn read(moment: Moment, time_zone: ZoneName?) -> Reading uses nothing {
  claim if time_zone is some(name)
      and tzdata.load(name) is some(zone_rules)
      and has_four_digit_year(moment.ms() + 1000 * zone_rules.offset_at(moment).seconds) {
    result.zone_name == name
      and result.ms() == moment.ms() + 1000 * zone_rules.offset_at(moment).seconds
  } else {
    result.zone_name == "UTC" and if has_four_digit_year(moment.ms()) { result.ms() == moment.ms() }
  }

  name = time_zone else return reading_of(moment, utc)
  zone_rules = tzdata.load(name) else panic("a ZoneName is in the database")
  shown = moment + 1s * zone_rules.offset_at(moment).seconds
  if not (time.min_millis <= shown.ms() <= time.max_millis) { return reading_of(moment, utc) }

  reading = reading_of(shown, name)
  is_repeat =
    zone_rules.to_moment(reading.local_time()) is :ambiguous(_, second) and moment >= second
  Reading { ..reading, is_repeat }
}

spec fn has_four_digit_year(ms: Int) -> Bool { time.min_millis <= ms <= time.max_millis }

// The milliseconds that the clock's face is past 1970.
spec fn Reading.ms(self) -> Int { @date.at(@time).ms() }

fn reading_of(shown: Moment, zone_name: Str) -> Reading {
  Reading { date: time.date(shown), time: time.time_of_day(shown), zone_name }
}

fn Reading.local_time(self) -> LocalTime { LocalTime { date: @date, time: @time } }

// Returns none if there's no such zone, or if its clocks skipped that time.
pub fn Reading.moment(self) -> Moment? {
  if @zone_name == utc { return @date.at(@time) }
  zone_rules = try tzdata.load(@zone_name)
  match zone_rules.to_moment(@local_time()) {
    :unique(moment) => moment
    :ambiguous(first, second) => if @is_repeat { second } else { first }
    :skipped(_, _) => none
  }
}
