test "a spreadsheet's export is read by its column names" {
  scores = parse("\u{feff}name,score,student\r\n\"Lee, Ann\", 87.5 , ann\r\nBo,0,007\r\n")
  expect scores.keys() == ["ann", "007"]
  expect scores.values() == [87.5, 0]
}

test "a blank score isn't a zero" { expect parse("student,score\nann,\nbo,  \n").is_empty() }

test "a student can't have two rows" {
  expect parse("student,score\nann,{each("", "80")}\nann,90\n") fails ListedTwice { student: "ann" }
}

test "a bad cell is refused with its line" {
  row = each("bo,-1", "bo,A+", "bo,80.125", "bo,99999999999999999999", ",80")
  expect parse("student,score\nann,90\n{row}\n") fails csv.RecordError { line: 3, .. }
}

test "a file without the two columns is refused" {
  expect parse(each("student,points\nann,90\n", "id,score\nann,90\n")) fails csv.RecordError { .. }
}
