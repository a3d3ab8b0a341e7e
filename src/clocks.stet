// What a time zone's clocks showed at a moment. The zones' rules are built into the program, so the
// machine's own zone and files play no part.
import tzdata

pub type ZoneName = Text
  where tzdata.load(it) is not none, "must be an IANA time zone name, such as America/New_York"
