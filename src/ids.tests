import web

pub table IdPiece | text: Str {
  dot             | "."
  dots            | ".."
  slash           | "/"
  backslash       | "\\"
  semicolon       | ";"
  question_mark   | "?"
  hash            | "#"
  percent         | "%"
  escaped_dot     | "%2e"
  escaped_nul     | "%00"
  letter          | "é"
}

// Asks the HTTP client, without the syncer's own check.
pub fn can_be_sent(id: Str) -> Bool {
  var http = web.FakeHttp {}
  _ = with Http = edit http { web.send("https://school.example/things/{id}/parts") }
  not http.sent.is_empty()
}

test "a short id is refused just when the HTTP client won't send it" {
  pieces = IdPiece.all.map(piece => "{piece.text}") + ["", "25", "c0", "\u{0}"]
  for first in pieces {
    for second in pieces {
      for third in pieces {
        id = "{first}{second}{third}"
        if can_be_sent(id) {
          expect check(id) succeeds
        } else {
          expect check(id) fails Unusable { id }
        }
      }
    }
  }
}
