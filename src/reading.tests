import server/scenarios { write_bytes }
import ./school {
  article, ask, block, code, connect, post, post_many, post_text, status, with_posts, with_school,
}

with scenarios

test "GROUP selects the first article, and NEXT and LAST stop at the ends" {
  with_posts(2, () => {
    expect status("ann", "GROUP art") == "211 2 1 2 art"
    expect code("ann", "LAST") == "422"
    expect status("ann", "NEXT") == "223 2 <2@art>"
    expect code("ann", "NEXT") == "421"
    expect status("ann", "LAST") == "223 1 <1@art>"
  })
}

test "without a group, only a message ID finds an article" {
  with_posts(1, () => {
    for line in ["NEXT", "LAST", "ARTICLE", "BODY 1", "LISTGROUP"] {
      expect code("ann", line) == "412"
    }

    expect status("ann", "STAT <1@art>") == "223 0 <1@art>"
    expect code("ann", "STAT") == "412"
  })
}

test "an empty group has no current article, even after a post arrives" {
  with_posts(1, () => {
    _ = ask("ann", "GROUP art")
    expect status("ann", "GROUP french") == "211 0 1 0 french"
    post("ann", "<1@french>", "french")
    for line in ["STAT", "NEXT", "LAST"] { expect code("ann", line) == "420" }
    expect status("ann", "STAT 1") == "223 1 <1@french>"
  })
}

test "a failed request, a fetch by message ID and another reader leave my place alone" {
  with_posts(3, () => {
    post("ann", "<1@french>", "french")
    _ = ask("ann", "GROUP art")
    _ = ask("ann", "HEAD 2")
    connect("bo")
    _ = ask("bo", "GROUP french")
    for (line, expected) in [
      ("GROUP latin", "411"),
      ("LISTGROUP latin", "411"),
      ("LISTGROUP french 1-x", "501"),
      ("GROUP fr*", "501"),
      ("ARTICLE 0", "423"),
      ("ARTICLE 9999999999999999", "423"),
      ("ARTICLE 10000000000000000", "501"),
      ("ARTICLE +1", "501"),
      ("ARTICLE 1 2", "501"),
      ("ARTICLE <9@art>", "430"),
      ("ARTICLE <3@art>", "220"),
      ("BODY <1@french>", "222"),
      ("MODE READER", "200"),
    ] {
      expect code("ann", line) == expected
      expect status("ann", "STAT") == "223 2 <2@art>"
    }
  })
}

test "LISTGROUP lists a range, and selects the group's first article whatever the range" {
  with_posts(3, () => {
    expect ask("ann", "LISTGROUP art 2-") == ["211 3 1 3 art", "2", "3", "."]
    expect status("ann", "STAT") == "223 1 <1@art>"
    expect block("ann", "LISTGROUP art 2", "211") == ["2"]
    expect block("ann", "LISTGROUP art 0-2", "211") == ["1", "2"]
    expect block("ann", "LISTGROUP art 3-2", "211").is_empty()
    _ = ask("ann", "NEXT")
    expect block("ann", "LISTGROUP", "211") == ["1", "2", "3"]
    expect status("ann", "STAT") == "223 1 <1@art>"
  })
}

test "a large group is listed whole, and none of its neighbor's articles are" {
  with_posts(1, () => {
    numbers = List.filled_by(post_many(600, "french").size, i => "{i + 1}")
    expect ask("ann", "LISTGROUP french") == ["211 600 1 600 french"] + numbers + ["."]
    expect block("ann", "LISTGROUP french 100-550", "211") == numbers[99..550]
    expect block("ann", "OVER 1-", "224").map(line => copy line.cut('\t').0) == numbers
    expect block("ann", "HDR Message-ID 1-", "225") == numbers.map(n => "{n} <{n}@many>")
    expect block("ann", "LISTGROUP art 0-9999999999999999", "211") == ["1"]
  })
}

test "an article comes back as it was posted, dots and all" {
  with_school(() => {
    head: List<Text> = [
      "Path: home",
      "From: Zoë <zoe@example.org>",
      "Subject: One",
      "\ttwo",
      "Newsgroups: french,art",
      "Message-ID: <1@zoe>",
      "Date: 1 Jan 2020 19:00 +0100",
      "..Odd: header",
    ]
    body: List<Text> = ["..", "", "...and so on", "QUIT", " .", ""]
    xref: Text = "Xref: classnews.invalid french:1 art:1"
    _ = post_text("ann", "{head.join("\r\n")}\r\n\r\n{body.join("\r\n")}\r\n")

    expect block("ann", "ARTICLE <1@zoe>", "220") == head + [xref, ""] + body
    expect block("ann", "HEAD <1@zoe>", "221") == head + [xref]
    expect block("ann", "BODY <1@zoe>", "222") == body
  })
}

// A response is sent in pieces, and the first line shifts where in a line each piece begins.
test "a long body of dots comes back whole" {
  with_school(() => {
    for letters in 0..4 {
      id = "<{letters}@dots>"
      sent: List<Text> = ["x".repeat(letters)] + List.filled_by(20_000, _ => copy "..")
      head = article(id, "art").trim_suffix("Hi\r\n")
      expect post_text("ann", "{head}{sent.join("\r\n")}\r\n").starts_with("240 ")
      expect block("ann", "BODY {id}", "222") == sent
    }
  })
}

test "pipelined commands are answered in order" {
  with_posts(2, () => {
    expect write_bytes("ann", "group art\r\nnext\nbody\r\nstat 7\r\n", 1s).bytes().utf8_lossy()
      == "211 2 1 2 art\r\n223 2 <2@art>\r\n222 2 <2@art>\r\nHi\r\n.\r\n"
        + "423 No article with that number\r\n"
  })
}
