// Checks that every request is answered once posts have filled the built server's memory, and that
// removing them, or deleting their group, makes room.
import tasks
import ./school {
  accepts_filler, as_student, ask, fill_memory, max_article_size, output_of, post, read_block,
  required_headers, teach,
}

fn main() {
  articles = largest_articles()
  school.with_school(memory: "48M", () => {
    for text in articles { as_student(connection => post(edit connection, text, "240")) }
    with_room = read_everything(articles.size)
    fill_memory()

    if read_everything(articles.size) != with_room { panic("a response changed as memory filled") }
    for text in articles { as_student(connection => post(edit connection, text, "441")) }
    download_all_at_once(articles.size)

    teach(["keep", "90"])
    teach(["keep", "365", "--group", "art"])
    for number in 1..=articles.size { teach(["pin", "art:{number}"]) }
    if output_of(["pins"]).lines().size != articles.size { panic("pins is wrong") }
    teach(["courses"])
    teach(["unpin", "art:1"])
    teach(["group", "french", "Conversation"])
    as_student(slow => {
      _ = ask(edit slow, "POST", "340")
      for number in 1..=articles.size { teach(["remove", "art:{number}"]) }
      as_student(connection => post(edit connection, articles[0], "240"))
    })

    teach(["delete-group", "filler", "--yes"])
    for text in articles { as_student(connection => post(edit connection, text, "240")) }
    fill_memory()
    teach(["delete-group", "art", "--yes"])
    as_student(connection => if not accepts_filler(edit connection) { panic("it made no room") })
  })
}

// Their heads and bodies have the most lines, ordinary lines or the longest.
fn largest_articles() -> List<Text> {
  var articles = List<Text>()
  for headers in ["X:\r\n".repeat(16_000), "References: {"<1@ann> ".repeat(8_000)}\r\n"] {
    head = "{required_headers}{headers}\r\n"
    room = max_article_size - head.size
    for line_size in [2, 72, room] {
      articles.push(head + "{"x".repeat(line_size - 2)}\r\n".repeat(room / line_size))
    }
  }

  articles
}

// Each student asks for more than a socket holds and is slow to read, so the server is partway
// through a response for all of them.
fn download_all_at_once(number: Int) {
  repeats = 8
  _ = tasks.map_index(15, _ => as_student(connection => {
    _ = ask(edit connection, "GROUP art", "211")
    connection.send("ARTICLE {number}\r\n".repeat(repeats))
    _ = tasks.sleep(500ms)
    for _ in 0..repeats {
      response = read_block(edit connection)
      if not response.starts_with("220 ") or response.size < max_article_size {
        panic("an article didn't arrive whole")
      }
    }
  }))
}

// Returns the response to each command that shows those articles, each on a new connection.
fn read_everything(count: Int) -> List<Text> {
  var requests: List<Text> = ["LIST ACTIVE art", "LISTGROUP", "NEWNEWS art 20000101 000000"]
  for command in ["OVER", "HDR References", "HDR :bytes", "XHDR X"] {
    requests.push("{command} 1-")
  }

  for command in ["ARTICLE", "HEAD", "BODY", "OVER"] {
    for number in 1..=count { requests.push("{command} {number}") }
  }

  var responses = List<Text>()
  for request in requests {
    as_student(connection => {
      _ = ask(edit connection, "DATE", "111")
      _ = ask(edit connection, "GROUP art", "211")
      responses.push(ask(edit connection, request, "2") + read_block(edit connection))
    })
  }

  responses
}
