// Why a command was refused, with its response from RFC 3977. The connection stays open.
pub table Refusal | line: Str {
  unknown_command | "500 Unknown command"
  bad_syntax      | "501 Syntax error"
  line_too_long   | "501 Command line too long"
}
