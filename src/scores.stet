// Reads the teacher's raw scores from a spreadsheet that was saved as CSV.
import csv
import time
import ./ids { StudentId }
import ./policy { Points }

pub type RawScores = Map<StudentId, RawScore>

// `submitted_at` is the time of the submission that was scored, if the teacher gave it.
pub data RawScore { points: Points, submitted_at: Moment? = none }

data Row is csv.Csv { student: StudentId, score: Points?, submitted_at: TimeCell? }

// An RFC 3339 time. A cell that's read as a Moment could also leave out the seconds.
data TimeCell { moment: Moment }

TimeCell is Shown, FromText {
  misfit = "must be an RFC 3339 time, such as 2027-01-01T11:00:00Z"

  fn text(self) -> Text { time.format(@moment) }

  fn read(text: Str) -> TimeCell? {
    // time.parse also takes the offsets +hh and +hhmm, which RFC 3339 doesn't have.
    if text.last_bytes(5).has('+') or text.last_bytes(5).has('-') { return none }
    TimeCell { moment: try time.parse(text) }
  }
}

pub data ListedTwice { student: Text }

pub ListedTwice is Shown {
  fn text(self) -> LogLine { "{@student} is listed more than once" }
}

pub data Misspelled { heading: Text }

pub Misspelled is Shown {
  fn text(self) -> LogLine { "the heading {@heading} must be spelled submitted_at" }
}

// Like any other column, a misspelled one would be ignored, and resubmissions would go unnoticed.
fn check_headings(headings: [Text]) {
  // This trims just what `trim_cells` does.
  if headings.any(heading => heading.trim_chars(ascii_set(" \t")) == "submitted_at") { return }
  for heading in headings {
    letters = heading.lower_ascii().char_list().filter(c => not is_word_gap(c))
    if letters == "submittedat".char_list() { fail Misspelled { heading } }
  }
}

fn is_word_gap(c: Char) -> Bool { c.is_space() or c is '_' | '-' | '\u{2010}' | '\u{2011}' }

// Leaves out a student whose score is blank, since they haven't been scored yet.
pub fn parse(text: Str) -> RawScores {
  check_headings(csv.named_reader(text, ',').names)

  var scores = RawScores(), seen = Set<Text>()
  options = csv.RecordOptions { allow_missing: ["submitted_at"], trim_cells: true }
  for row in csv.decode<Row>(text, ',', options) {
    ids.check(row.student)
    if seen.has(row.student) { fail ListedTwice { student: row.student } }
    seen.add(row.student)
    if row.score is some(points) {
      scores[row.student] = RawScore { points, submitted_at: row.submitted_at?.moment }
    }
  }

  scores
}
