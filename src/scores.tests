import ./samples { due }

test "a spreadsheet's export is read by its column names" {
  scores = parse("\u{feff}name,score,student\r\n\"Lee, Ann\", 87.5 , ann\r\nBo,0,007\r\n")
  expect scores.keys() == ["ann", "007"]
  expect scores.values() == [RawScore { points: 87.5 }, RawScore { points: 0 }]
}

test "a blank score isn't a zero" { expect parse("student,score\nann,\nbo,  \n").is_empty() }

test "a student can't have two rows" {
  expect parse("student,score\nann,{each("", "80")}\nann,90\n") fails ListedTwice { student: "ann" }
}

test "a bad cell is refused with its line" {
  row = each("bo,-1", "bo,A+", "bo,80.125", "bo,99999999999999999999", ",80")
  expect parse("student,score\nann,90\n{row}\n") fails csv.RecordError { line: 3, .. }
}

test "a file without the two columns is refused" {
  expect parse(each("student,points\nann,90\n", "id,score\nann,90\n")) fails csv.RecordError { .. }
}

test "a score may say which submission it's for, with any offset" {
  cell = each("2027-02-01T17:00:00Z", " 2027-02-01T12:00:00.0-05:00 ", "2027-02-01T22:30:00+05:30")
  expect parse("student,score,submitted_at\nann,90,{cell}\nbo,80, \n").values()
    == [RawScore { points: 90, submitted_at: due }, RawScore { points: 80 }]
}

test "a time that isn't RFC 3339 is refused, even beside a blank score" {
  rest = each("", "T17:00Z", "T17:00:00", "T17:00:00+05", "T17:00:00-0500")
  expect parse(
    "student,score,submitted_at\nann,{each("90", "")},2027-02-01{rest}\n"
  ) fails csv.RecordError { column: "submitted_at", line: 2, .. }
}

table Gap        | text: Str {
  nothing        | ""
  space          | " "
  no_break_space | "\u{a0}"
  tab            | "\t"
  hyphen         | "-"
  typeset_hyphen | "\u{2010}"
  underscore     | "_"
}

// Each bit of `capitals` puts one letter in upper case, and each gap goes before a letter or last.
data Spelling { capitals: u16, gaps: List<(u8, Gap)> }

fn Spelling.of(self, letters: Str) -> Text {
  var heading = ""
  for at in 0..=letters.size {
    for (place, gap) in @gaps {
      if place % (letters.size + 1) == at { heading.add(gap.text) }
    }

    letter = letters.slice(at, at + 1) else break
    heading.add(if ((@capitals >> at) & 1) == 1 { letter.upper_ascii() } else { letter })
  }

  heading
}

test "a scored time is read or refused, and never ignored, however its heading is spelled" (
  spelling: Spelling,
) {
  heading: Text = each(spelling.of("submittedat"), "submitted_at", "\tsubmitted_at ")
  text = each(
    "student,score,{heading}\nann,90,{due}",
    "\u{feff}\"{heading}\",student,score\n{due},ann,90",
  )
  scores = parse(text) catch e {
    expect heading.trim_chars(ascii_set(" \t")) != "submitted_at"
    expect "{e}".contains("submitted_at")
    return
  }

  expect scores["ann"].submitted_at == due
}

test "any spelling is ignored beside the real heading, and so is any other heading" (
  spelling: Spelling,
) {
  heading = spelling.of("submittedat")
  if heading.trim() != "submitted_at" {
    real = each("submitted_at", " submitted_at\t")
    expect parse("student,score,{heading},{real}\nann,90,Monday,{due}")["ann"].submitted_at == due
  }

  other = spelling.of(each("submitted", "submittedby", "resubmittedat", "submitted.at"))
  expect parse("student,score,{other}\nann,90,Monday")["ann"] == RawScore { points: 90 }
}
