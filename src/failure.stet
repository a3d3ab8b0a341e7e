// The ways in which the command can fail. Each has its own exit code, which src/main.stet gives.

pub type Failure =
  | needs_attention(LogLine)
  | bad_input(LogLine)
  | cannot_fetch(LogLine)
  | report_lost
