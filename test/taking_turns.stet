// Checks that one student's long searches of the built server don't hold up another.
import tasks
import ./school { as_student, ask, post, read_block, required_headers }

// Every command that goes through a group's articles.
const searches: List<Text> = [
  "XHDR Summary 1-",
  "HDR :bytes 1-",
  "OVER 1-",
  "LISTGROUP",
  "NEWNEWS french 20000101 000000",
]

fn main() {
  school.with_school(memory: "1G", () => {
    slow_to_search = "{required_headers}{"X:\r\n".repeat(16_000)}\r\n"
    as_student(connection => {
      for _ in 0..300 { post(edit connection, slow_to_search, "240") }
    })

    for search in searches { check_turns(search) }
  })
}

// One student repeats the search and another a quick command.
fn check_turns(search: Str) {
  end = Clock.monotonic() + 1.2s
  (rounds, answers) = tasks.all(
    () => repeat_until(end, search),
    () => {
      _ = tasks.sleep(200ms)  // Answers from before the first search would hide a delay.
      repeat_until(end, "LIST")
    },
  )

  // Either the searches were quick, or each of them was interrupted often.
  if answers < min(100, 10 * rounds) {
    Log.line("{search} ran {rounds} times, and the other student got {answers} answers")
    panic("a search held up another student")
  }
}

// Returns how many times the request was answered.
fn repeat_until(end: MonotonicTime, request: Str) -> Int {
  var count = 0
  as_student(connection => {
    _ = ask(edit connection, "GROUP art", "211")
    while Clock.monotonic() < end {
      _ = ask(edit connection, request, "2")
      _ = read_block(edit connection)
      count += 1
    }
  })

  count
}
