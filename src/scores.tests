import ./samples { due }

test "a spreadsheet's export is read by its column names" {
  scores = parse("\u{feff}name,score,student\r\n\"Lee, Ann\", 87.5 , ann\r\nBo,0,007\r\n")
  expect scores.keys() == ["ann", "007"]
  expect scores.values() == [RawScore { points: 87.5 }, RawScore { points: 0 }]
}

test "a blank score isn't a zero" { expect parse("student,score\nann,\nbo,  \n").is_empty() }

test "a student can't have two rows" {
  expect parse("student,score\nann,{each("", "80")}\nann,90\n") fails ListedTwice { student: "ann" }
}

test "a bad cell is refused with its line" {
  row = each("bo,-1", "bo,A+", "bo,80.125", "bo,99999999999999999999", ",80")
  expect parse("student,score\nann,90\n{row}\n") fails csv.RecordError { line: 3, .. }
}

test "a file without the two columns is refused" {
  expect parse(each("student,points\nann,90\n", "id,score\nann,90\n")) fails csv.RecordError { .. }
}

test "a score may say which submission it's for, with any offset" {
  cell = each("2027-02-01T17:00:00Z", " 2027-02-01T12:00:00.0-05:00 ", "2027-02-01T22:30:00+05:30")
  expect parse("student,score,submitted_at\nann,90,{cell}\nbo,80, \n").values()
    == [RawScore { points: 90, submitted_at: due }, RawScore { points: 80 }]
}

test "a time that isn't RFC 3339 is refused, even beside a blank score" {
  rest = each("", "T17:00Z", "T17:00:00", "T17:00:00+05", "T17:00:00-0500")
  expect parse(
    "student,score,submitted_at\nann,{each("90", "")},2027-02-01{rest}\n"
  ) fails csv.RecordError { column: "submitted_at", line: 2, .. }
}
