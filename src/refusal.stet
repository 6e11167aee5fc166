// Why a command was refused, with its response from RFC 3977 or 2980. The connection stays open.
pub table Refusal     | line: Str {
  store_down          | "403 The server can't reach its disk"
  no_such_group       | "411 No such newsgroup"
  no_group            | "412 No newsgroup selected"
  no_current_article  | "420 Current article number is invalid"
  nothing_selected    | "420 No articles selected"
  no_next_article     | "421 No next article in this group"
  no_previous_article | "422 No previous article in this group"
  no_such_number      | "423 No article with that number"
  empty_range         | "423 No articles in that range"
  no_such_id          | "430 No article with that message ID"
  unknown_command     | "500 Unknown command"
  bad_syntax          | "501 Syntax error"
  line_too_long       | "501 Command line too long"
  not_kept            | "503 That information isn't kept here"
}
