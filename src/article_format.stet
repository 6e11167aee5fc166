// Reads the article that a student posts, and adds the headers that their newsreader left out.
// An article is bytes and not text, since newsreaders use many character sets.
import time
import uuid
import ./names { GroupName, MessageId }
import ./wire

// This goes in Path, Xref and the message IDs that the server makes.
pub const server_name = "classnews.invalid"

pub const max_article_size = 1 << 20
const max_head_size = 64 << 10

// With two of any of these, newsreaders could disagree about which one counts.
const single_headers: List<Text> = [
  "From", "Subject", "Newsgroups", "Message-ID", "Date", "References",
]

// Why a post was rejected. The newsreader shows the reason to the student.
pub table Rejection | reason: Str {
  too_large         | "The article is over 1 MiB"
  head_too_large    | "The headers are over 64 KiB"
  bad_byte          | "The article has a NUL or a stray carriage return"
  bad_header        | "A header is malformed"
  repeated_header   | "From, Subject, Newsgroups, Message-ID, Date or References appears twice"
  missing_header    | "From, Subject and Newsgroups are required"
  bad_message_id    | "The Message-ID is malformed"
  control_message   | "Control messages aren't accepted, so ask a teacher to remove a post"
  unknown_group     | "Newsgroups names a group that isn't here"
  out_of_numbers    | "A group has used all of its article numbers"
  duplicate         | "An article with that Message-ID has already been posted"
  not_saved         | "The article can't be saved now, so try again later"
}

// The content is as it was sent, so it has a CRLF wherever it was folded.
pub data Header { name: Text, content: List<u8> }

// An article that's ready to be stored. Each line of the body ends with CRLF.
pub data Post { id: MessageId, groups: Set<GroupName>, headers: List<Header>, body: List<u8> }

// Each line of `text` has to end with CRLF. `fresh_id` is used if it has no Message-ID.
pub fn parse(text: [u8], now: Moment, fresh_id: uuid.Uuid) -> Post fails Rejection {
  wire.each_line(text, line => {
    if line.has(0) or line.has('\r') { fail Rejection.bad_byte }
  })

  (head, body) = text.cut_bytes("\r\n\r\n")
  if head.size > max_head_size { fail Rejection.head_too_large }
  var headers = parse_headers(head)
  check_headers(headers)

  headers.retain(header => not header.is_named("Xref"))  // Only the server can give numbers.
  add_if_missing(edit headers, "Message-ID", "<{fresh_id}@{server_name}>")
  add_if_missing(edit headers, "Date", time.format_http(now).replace("GMT", "+0000"))
  add_if_missing(edit headers, "Path", "{server_name}!not-for-mail")

  id = MessageId.of(trimmed_text(headers, "Message-ID")) else fail Rejection.bad_message_id
  Post { id, groups: named_groups(headers), headers, body: body else [] }
}

fn parse_headers(head: [u8]) -> List<Header> fails Rejection {
  var headers = List<Header>()
  wire.each_line(head, line => {
    if line.first() is some(' ' | '\t') {
      if headers.is_empty() { fail Rejection.bad_header }
      headers[headers.size - 1].content.extend(concat(["\r\n", line]))
    } else {
      (name, rest) = line.cut(':')
      content = rest else fail Rejection.bad_header
      if not is_header_name(name) { fail Rejection.bad_header }
      headers.push(Header { name: name.utf8_lossy(), content })
    }
  })

  for edit header in headers { header.content = without_separator(header.content) }
  headers
}

// The blank after the colon isn't content, even if the header is folded there (RFC 3977, 9.7).
fn without_separator(text: [u8]) -> List<u8> {
  unfolded = text.strip_prefix("\r\n") else text
  if unfolded.first() is some(' ' | '\t') { unfolded[1..] } else { unfolded }
}

pub fn is_header_name(name: [u8]) -> Bool {
  not name.is_empty() and name.all(c => c is '!'..='~' and c != ':')
}

fn check_headers(headers: [Header]) fails Rejection {
  for name in single_headers {
    if headers.count(header => header.is_named(name)) > 1 { fail Rejection.repeated_header }
  }

  for name in ["From", "Subject", "Newsgroups"] {
    if trimmed_text(headers, name).is_empty() { fail Rejection.missing_header }
  }

  // Nobody signs in, so a cancel could come from anyone.
  if headers.any(header => header.is_named("Control")) { fail Rejection.control_message }
}

fn add_if_missing(edit headers: List<Header>, name: Str, content: Str) {
  if not headers.any(header => header.is_named(name)) {
    headers.push(Header { name, content: content.bytes })
  }
}

fn named_groups(headers: [Header]) -> Set<GroupName> fails Rejection {
  var groups = Set<GroupName>()
  for name in trimmed_text(headers, "Newsgroups").split(',') {
    groups.add(GroupName.of(name.trim()) else fail Rejection.unknown_group)
  }

  groups
}

fn Header.is_named(self, name: Str) -> Bool { @name.equals_no_case_ascii(name) }

// Returns the content of the first header with this name as one line with no tabs, which is how
// OVER and HDR show it. It's empty if there's no such header.
pub fn content_of(headers: [Header], name: Str) -> List<u8> {
  header = headers.first_where(each => each.is_named(name)) else return []
  header.content.replace("\r\n", "").replace("\t", " ")
}

fn trimmed_text(headers: [Header], name: Str) -> Text {
  content_of(headers, name).trim().utf8_lossy()
}
