// Reads the teacher's raw scores from a spreadsheet that was saved as CSV.
import csv
import ./coursework { StudentId }
import ./policy { Points }

pub type RawScores = Map<StudentId, Points>

data Row is csv.Csv { student: StudentId, score: Points? }

pub data ListedTwice { student: Text }

pub ListedTwice is Shown {
  fn text(self) -> LogLine { "{@student} is listed more than once" }
}

// Leaves out a student whose score is blank, since they haven't been scored yet.
pub fn parse(text: Str) -> RawScores {
  var scores = RawScores(), seen = Set<Text>()
  for row in csv.decode<Row>(text, ',', csv.RecordOptions { trim_cells: true }) {
    if seen.has(row.student) { fail ListedTwice { student: row.student } }
    seen.add(row.student)
    if row.score is some(score) { scores[row.student] = score }
  }

  scores
}
