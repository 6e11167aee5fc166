const required = "From: ann@example.org\r\nSubject: Verbs\r\nNewsgroups: french\r\n"

fn parsed(text: [u8]) -> Post { parse(text, Moment.epoch(), uuid.nil) }

test "missing headers are added, and a forged Xref is dropped" {
  post = parsed("{required}XREF: x french:9\r\n\r\nBonjour\r\n\r\nAnn\r\n")
  expect post.id == "<00000000-0000-0000-0000-000000000000@classnews.invalid>"
  expect post.headers.map(header => header.name)
    == ["From", "Subject", "Newsgroups", "Message-ID", "Date", "Path"]
  expect content_of(post.headers, "date") == "Thu, 01 Jan 1970 00:00:00 +0000"
  expect post.body == "Bonjour\r\n\r\nAnn\r\n"
}

test "a newsreader's own ID and date are kept" {
  post = parsed("{required}message-id:\r\n <1@ann> \r\nDate: 1 Jan 2020 19:00 +0100\r\n\r\n")
  expect post.id == "<1@ann>"
  expect content_of(post.headers, "Date") == "1 Jan 2020 19:00 +0100"
  expect post.headers.size == 6
}

test "a blank or malformed Date is kept as it was sent" {
  date = each("", "last Tuesday")
  dates = parsed("{required}Date: {date}\r\n\r\n").headers.filter(header => header.is_named("Date"))
  expect dates == [Header { name: "Date", content: date.bytes }]
}

test "a folded header is kept folded, and shown as one line" {
  post = parsed("From:ann\r\nSubject: One\r\n\ttwo\r\nNewsgroups: art,\r\n french, art\r\n")
  expect post.headers[1].content == "One\r\n\ttwo"
  expect content_of(post.headers, "Subject") == "One two"
  expect content_of(post.headers, "From") == "ann"
  expect post.groups.keys() == ["art", "french"]
  expect post.body.is_empty()
}

test "bytes that aren't UTF-8 are kept" {
  post = parsed(concat([required, "Summary: caf", [0xe9], "\r\n\r\n", [0xff], "\r\n"]))
  expect content_of(post.headers, "Summary") == concat(["caf", [0xe9]])
  expect post.body == concat([[0xff], "\r\n"])
}

test "a bad article is told why" {
  expect parsed("") fails :missing_header
  expect parsed(required.replace("Verbs", " ")) fails :missing_header
  expect parsed(required.replace(each("From", "Subject", "Newsgroups"), "X")) fails :missing_header
  expect parsed(
    "{each(" folded", "", "No colon", ": x", "A b: c")}\r\n{required}"
  ) fails :bad_header
  expect parsed("{required}subject: Again\r\n") fails :repeated_header
  expect parsed("{required}Message-ID: 1@ann\r\n") fails :bad_message_id
  expect parsed("{required}Control: cancel <1@bo>\r\n") fails :control_message
  expect parsed(required.replace("french", "french,,art")) fails :unknown_group
  expect parsed("{required}\r\na\rb\r\n") fails :bad_byte
  expect parsed(concat([required, "\r\n", [0], "\r\n"])) fails :bad_byte
  expect parsed("{required}X: {"x".repeat(max_head_size)}\r\n\r\n") fails :head_too_large
}

test "no article makes the parser panic" (extra: List<u8>) {
  _ = parsed(concat([required, extra, "\r\n"])) catch _ { return }
}

data Word { is_on_new_line: Bool, follows_tab: Bool, bytes: List<u8> }

test "a header shows just its words, wherever it's folded and with whichever blank" (
  words: List<Word>,
) {
  var written = concat([required, "Summary:"]), shown = List<List<u8>>()
  for word in words {
    bytes = word.bytes.filter(c => c is not 0 | '\t' | '\r' | '\n')
    if word.is_on_new_line { written.extend("\r\n") }
    written.push(if word.follows_tab { '\t' } else { ' ' })
    written.extend(bytes)
    shown.push(bytes)
  }

  expect content_of(parsed(concat([written, "\r\n"])).headers, "Summary") == shown.join(" ")
}
