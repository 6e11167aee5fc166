// Parses a newsreader's command line (RFC 3977, section 9.2).
import ./cursor { Direction, Target }
import ./dates
import ./names { MessageId, max_article_number }
import ./article_format
import ./refusal { Refusal }
import ./wildmat { Wildmat }

pub type Command =
  | capabilities
  | mode_reader
  | help
  | quit
  | group(Text)
  | list_group(Text?, Range)
  | step(Direction)
  | stat(Target)
  | fetch(Part, Target)
  | post
  | list_groups(GroupList, Wildmat)
  | list_overview_format
  | list_hdr_fields
  | over(Selection)
  | xover(Selection)
  | hdr(Field, Selection)
  | xhdr(Field, Selection)
  | date
  | new_groups(Moment)
  | new_articles(Wildmat, Moment)

pub type Selection = one(Target) | range(Range)
pub type Field = header(Text) | bytes | lines
pub type GroupList = active | active_times | newsgroups

// How much of an article is sent, and the code of the response.
pub table Part | code: Int {
  article      | 220
  head         | 221
  body         | 222
}

// It includes both ends, and is empty if `high` is below `low`.
pub data Range { low: Int, high: Int }

const every_number = Range { low: 1, high: max_article_number }

// Each command's keyword and arguments, as HELP shows them.
pub const usages: List<Text> = [
  "ARTICLE [message-id|number]",
  "BODY [message-id|number]",
  "CAPABILITIES",
  "DATE",
  "GROUP newsgroup",
  "HDR field [message-id|range]",
  "HEAD [message-id|number]",
  "HELP",
  "LAST",
  "LIST [ACTIVE|ACTIVE.TIMES|NEWSGROUPS [wildmat]]",
  "LIST HEADERS [MSGID|RANGE]",
  "LIST OVERVIEW.FMT",
  "LISTGROUP [newsgroup [range]]",
  "MODE READER",
  "NEWGROUPS date time [GMT]",
  "NEWNEWS wildmat date time [GMT]",
  "NEXT",
  "OVER [message-id|range]",
  "POST",
  "QUIT",
  "STAT [message-id|number]",
  "XHDR field [message-id|range]",
  "XOVER [range]",
]

pub fn parse(line: [u8], now: Moment) -> Command fails Refusal {
  words = line.words().list()
  keyword = (words.first() else fail Refusal.unknown_command).utf8_lossy().upper_ascii()
  if not usages.any(usage => usage.cut(' ').0 == keyword) { fail Refusal.unknown_command }

  arguments = words[1..].map(word => word.utf8() else fail Refusal.bad_syntax)
  match (keyword[..], arguments[..]) {
    ("CAPABILITIES", [] | [_]) => :capabilities
    ("MODE", [mode]) if mode.equals_no_case_ascii("READER") => :mode_reader
    ("HELP", []) => :help
    ("QUIT", []) => :quit
    ("GROUP", [name]) => :group(parse_group(name))
    ("LISTGROUP", []) => :list_group(none, every_number)
    ("LISTGROUP", [name]) => :list_group(parse_group(name), every_number)
    ("LISTGROUP", [name, range]) => :list_group(parse_group(name), parse_range(range))
    ("NEXT", []) => :step(:forward)
    ("LAST", []) => :step(:back)
    ("ARTICLE", _) => :fetch(:article, parse_target(arguments))
    ("HEAD", _) => :fetch(:head, parse_target(arguments))
    ("BODY", _) => :fetch(:body, parse_target(arguments))
    ("STAT", _) => :stat(parse_target(arguments))
    ("DATE", []) => :date
    ("NEWGROUPS", _) => :new_groups(parse_since(arguments, now))
    ("NEWNEWS", [_, ..]) =>
      :new_articles(parse_filter(arguments[..1]), parse_since(arguments[1..], now))
    ("POST", []) => :post
    ("LIST", []) => parse_list("ACTIVE", [])
    ("LIST", [kind, ..]) => parse_list(kind.upper_ascii(), arguments[1..])
    ("OVER", _) => :over(parse_selection(arguments))
    ("XOVER", _) => :xover(parse_selection(arguments))
    ("HDR", [field, ..]) => :hdr(parse_field(field), parse_selection(arguments[1..]))
    ("XHDR", [field, ..]) => :xhdr(parse_field(field), parse_selection(arguments[1..]))
    else => fail Refusal.bad_syntax
  }
}

fn parse_list(kind: Str, arguments: [Str]) -> Command fails Refusal {
  match (kind, arguments) {
    ("ACTIVE", _) => :list_groups(:active, parse_filter(arguments))
    ("ACTIVE.TIMES", _) => :list_groups(:active_times, parse_filter(arguments))
    ("NEWSGROUPS", _) => :list_groups(:newsgroups, parse_filter(arguments))
    ("OVERVIEW.FMT", []) => :list_overview_format
    ("HEADERS", []) => :list_hdr_fields
    ("HEADERS", [form]) if form.upper_ascii() is "MSGID" | "RANGE" => :list_hdr_fields
    ("DISTRIB.PATS", []) => fail Refusal.not_kept
    else => fail Refusal.bad_syntax
  }
}

fn parse_filter(arguments: [Str]) -> Wildmat fails Refusal {
  match arguments {
    [] => wildmat.everything()
    [word] => wildmat.parse(word) else fail Refusal.bad_syntax
    else => fail Refusal.bad_syntax
  }
}

// The server's own time zone is UTC, so GMT makes no difference.
fn parse_since(arguments: [Str], now: Moment) -> Moment fails Refusal {
  is_well_formed =
    arguments.size == 2 or (arguments is [_, _, zone] and zone.equals_no_case_ascii("GMT"))
  if not is_well_formed { fail Refusal.bad_syntax }
  dates.parse(arguments[0], arguments[1], now) else fail Refusal.bad_syntax
}

// The protocol allows more names than a teacher can give, and those are just not found.
fn parse_group(word: Str) -> Text fails Refusal {
  if word.has_controls() or word.bytes.any(c => c is '!' | '*' | ',' | '?' | '['..=']') {
    fail Refusal.bad_syntax
  }

  word
}

fn parse_target(arguments: [Str]) -> Target fails Refusal {
  match arguments {
    [] => :current
    [word] => if MessageId.of(word) is some(id) { :id(id) } else { :number(parse_number(word)) }
    else => fail Refusal.bad_syntax
  }
}

fn parse_selection(arguments: [Str]) -> Selection fails Refusal {
  if arguments is [word] and not word.starts_with("<") { return :range(parse_range(word)) }
  :one(parse_target(arguments))
}

fn parse_field(word: Str) -> Field fails Refusal {
  if not article_format.is_header_name(word.trim_prefix(":")) { fail Refusal.bad_syntax }
  match word.lower_ascii() {
    ":bytes" => :bytes
    ":lines" => :lines
    else => if word.starts_with(":") { fail Refusal.not_kept } else { :header(word) }
  }
}

fn parse_range(word: Str) -> Range fails Refusal {
  (first, last) = word.cut('-')
  low = parse_number(first)
  high = match last {
    none => low
    some("") => max_article_number
    some(digits) => parse_number(digits)
  }

  Range { low, high }
}

fn parse_number(word: Str) -> Int fails Refusal {
  if word.size > 16 { fail Refusal.bad_syntax }
  word.parse_digits(10) else fail Refusal.bad_syntax
}
