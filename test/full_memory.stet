// Checks that reading and removal go on once posts have filled the built server's memory.
import ./school {
  as_student, ask, fill_memory, max_article_size, post, read_block, required_headers,
}

fn main() {
  school.with_school(memory: "48M", () => {
    count = post_largest_articles()
    with_room = read_everything(count)
    fill_memory()
    if read_everything(count) != with_room { panic("a response changed when memory filled") }
    for number in 1..=count { school.teach(["remove", "art:{number}"]) }
  })
}

// Their heads and bodies have the most lines, ordinary lines or the longest. Returns how many.
fn post_largest_articles() -> Int {
  var count = 0
  for headers in ["X:\r\n".repeat(16_000), "References: {"<1@ann> ".repeat(8_000)}\r\n"] {
    head = "{required_headers}{headers}\r\n"
    room = max_article_size - head.size
    for line_size in [2, 72, room] {
      body = "{"x".repeat(line_size - 2)}\r\n".repeat(room / line_size)
      as_student(connection => post(edit connection, "{head}{body}", "240"))
      count += 1
    }
  }

  count
}

// Returns the response to each command that shows those articles, each on a new connection.
fn read_everything(count: Int) -> List<Text> {
  var requests: List<Text> = ["LIST ACTIVE art", "LISTGROUP", "NEWNEWS art 20000101 000000"]
  for command in ["OVER", "HDR References", "HDR :bytes", "XHDR X"] {
    requests.push("{command} 1-")
  }

  for command in ["ARTICLE", "HEAD", "BODY", "OVER"] {
    for number in 1..=count { requests.push("{command} {number}") }
  }

  var responses = List<Text>()
  for request in requests {
    as_student(connection => {
      _ = ask(edit connection, "DATE", "111")
      _ = ask(edit connection, "GROUP art", "211")
      responses.push(ask(edit connection, request, "2") + read_block(edit connection))
    })
  }

  responses
}
