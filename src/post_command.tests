import tasks
import server/scenarios { close, set_disk_fault, write_bytes }
import ./school { article, ask, block, code, connect, post_text, status, with_posts, with_school }

with scenarios

const too_large: Text = "441 The article is over 1 MiB"

// The headers of a post in `art`, and the blank line after them.
fn head(id: Str) -> Text { article(id, "art").trim_suffix("Hi\r\n") }

fn groups() -> List<Text> {
  connect("observer")
  block("observer", "LIST", "215")
}

test "a post gets the next number in each of its groups" {
  with_school(() => {
    expect post_text("ann", article("<1@ann>", "art")) == "240 <1@ann> Article received"
    expect post_text("ann", article("<2@ann>", "art,french")).starts_with("240 ")
    expect groups() == ["art 2 1 y", "french 1 1 y"]
  })
}

test "a rejected post is stored nowhere, and uses no number" {
  with_school(() => {
    expect post_text("ann", article("<1@ann>", "art,frnech")).starts_with("441 Newsgroups")
    expect post_text("ann", "").starts_with("441 From")
    expect groups() == ["art 0 1 y", "french 0 1 y"]
    expect post_text("ann", article("<1@ann>", "art")).starts_with("240 ")
  })
}

test "a post that's cut off is dropped" {
  with_school(() => {
    expect code("ann", "POST") == "340"
    expect write_bytes("ann", article("<1@ann>", "art"), 1s).bytes().is_empty()
    close("ann")
    expect groups() == ["art 0 1 y", "french 0 1 y"]
  })
}

test "an article that's too large is read to its end, and none of it runs as a command" {
  with_school(() => {
    expect code("ann", "POST") == "340"
    text = article("<1@ann>", "art") + "x".repeat(article_format.max_article_size + 2)
    expect ask("ann", "{text}\r\nQUIT\r\n..\r\n.") == [too_large]
    expect status("ann", "QUIT") == "205 Goodbye"
  })
}

test "a dot between bare LFs doesn't end an article whose lines end with CRLF" {
  with_posts(1, () => {
    _ = ask("ann", "GROUP art")
    body = "one\n.\nGROUP french\n.two\r\n."
    expect code("ann", "POST") == "340"
    expect ask("ann", head("<2@x>") + body) == ["240 <2@x> Article received"]
    expect status("ann", "STAT") == "223 1 <1@art>"
    expect block("ann", "BODY <2@x>", "222") == ["one", "..", "GROUP french", "..two"]
    expect block("ann", "HDR :lines <2@x>", "225") == ["0 4"]

    expect code("ann", "POST") == "340"
    expect ask("ann", "{head("<3@x>")}{"x".repeat(2 << 20)}\r\n{body}") == [too_large]
    expect status("ann", "STAT") == "223 1 <1@art>"
  })
}

test "an article that's empty, or whose first line ends with LF alone, ends at any lone dot" {
  with_school(() => {
    expect code("ann", "POST") == "340"
    text = head("<1@x>").replace("\r", "") + "one\n..\ntwo\n.\n"
    expect write_bytes("ann", text, 10s).bytes() == "240 <1@x> Article received\r\n"
    expect block("ann", "BODY <1@x>", "222") == ["one", "..", "two"]
    for ending in ["\r\n", "\n"] {
      expect code("ann", "POST") == "340"
      expect write_bytes("ann", ".{ending}", 1s).bytes().starts_with("441 ")
    }
  })
}

test "a bare LF counts as two bytes toward the limit, so 1 MiB with CRLF is the most" {
  with_school(() => {
    start = head("<1@x>") + "x\r\n".repeat(1_000)
    for (size, response) in [(1_048_577, too_large), (1_048_576, "240 <1@x> Article received")] {
      with_crlf = "{start}{"x".repeat(size - start.size - 2)}\r\n"
      expect code("ann", "POST") == "340"
      sent = "{with_crlf.replace("\r", "")}.\n"
      expect write_bytes("ann", sent, 10s).bytes().utf8_lossy() == "{response}\r\n"
    }

    expect status("ann", "GROUP art") == "211 1 1 1 art"
  })
}

test "a post that never ends is closed in silence after ten minutes, though lines keep coming" {
  with_school(() => {
    expect code("ann", "POST") == "340"
    began = Clock.monotonic()
    var reply = write_bytes("ann", head("<1@x>"), 30s)
    while not reply.is_closed() {
      expect reply.bytes().is_empty() and Clock.monotonic() - began < 11m
      reply = write_bytes("ann", "More\r\n", 30s)
    }

    expect reply.bytes().is_empty() and 9m < Clock.monotonic() - began < 11m
    connect("bo")
    expect status("bo", "GROUP art") == "211 0 1 0 art"
  })
}

test "posts that arrive at once get different numbers, and a repeated ID is accepted once" {
  with_school(() => {
    ids = ["<1@x>", "<2@x>", "<2@x>"]
    for i in 0..3 { connect("student-{i}") }
    responses = simulate(only: [], () => {
      tasks.map_index(3, i => post_text("student-{i}", article(ids[i], "art")))
    })

    expect responses.map(response => copy response.first_bytes(3)).sorted() == ["240", "240", "441"]
    expect groups()[0] == "art 2 1 y"
  })
}

test "a post is refused while the disk is full, and can be sent again" {
  with_school(() => {
    set_disk_fault(:full)
    expect post_text("ann", article("<1@ann>", "art")).starts_with("441 The article can't be saved")
    expect groups()[0] == "art 0 1 y"
    set_disk_fault(:ok)
    expect post_text("ann", article("<1@ann>", "art")).starts_with("240 ")
  })
}

test "whatever fails, a cross-post is saved whole or not at all, and the response is true" {
  with_school(() => {
    expect code("ann", "POST") == "340"
    response = simulate(() => code("ann", article("<1@ann>", "art,french") + "."))

    listed = groups()
    was_saved = listed == ["art 1 1 y", "french 1 1 y"]
    was_dropped = listed == ["art 0 1 y", "french 0 1 y"]
    expect (was_saved and response != "441") or (was_dropped and response != "240")
  })
}

// ## Where an article ends

// Sends these lines as RFC 3977 has it, where only CRLF ends one and a bare LF is part of it.
fn expect_kept_whole(id: Str, lines: [Text]) {
  sent = lines.map(line => "{stuffed(line)}\r\n").join("")
  expect ask("ann", "POST\r\n{head(id)}{sent}.")[1..] == ["240 {id} Article received"]
  stored = lines.join("\n").split('\n').map(line => stuffed(line))
  expect block("ann", "BODY {id}", "222") == stored
}

fn stuffed(line: Str) -> Text {
  if line.starts_with(".") { ".{line}" } else { line }
}

test "every mix of dots, text and line endings is kept whole, and none of it runs as a command" {
  with_school(() => {
    var bodies: List<Text> = [""]
    for size in 1..=5 {
      bodies = bodies.flat_map(body => [".", "QUIT", "\n", "\r\n"].map(piece => "{body}{piece}"))
      for i, body in bodies {
        expect_kept_whole("<{size}.{i}@x>", body.split_text("\r\n").map(line => copy line))
      }
    }
  })
}

test "the ending of a line that's too long counts as any other's does" {
  size = article_format.max_article_size
  long = "x".repeat(each(size, size + 1, 2 * size))
  with_school(() => {
    texts: List<Text> = [
      "{long}\r\n.\nQUIT\n.\r\nQUIT\r\n.\r\n",
      "{long}.\nQUIT\n.\n",
      "a\r\n{long}\n.\r\nQUIT\r\n.\r\n",
      "a\r\nb\n{long}.\r\n.\r\n",
    ]
    for text in texts {
      expect code("ann", "POST") == "340"
      expect write_bytes("ann", text, 10s).bytes().utf8_lossy() == "{too_large}\r\n"
    }
  })
}
