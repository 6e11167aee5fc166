import tasks
import server/scenarios { set_disk_fault, wait, write_bytes }
import ./school { article, block, code, connect, post, post_text, status, teach, with_posts }

with scenarios

// Asks for the server's time, and returns it as NEWNEWS takes it.
fn server_time(student: Str) -> Text {
  response = status(student, "DATE")
  expect response.starts_with("111 ") and response.size == 18
  "{response[4..12]} {response[12..]}"
}

test "NEWNEWS goes by arrival, names a cross-post once, and leaves out what was removed" {
  with_posts(1, () => {
    wait(2s)
    since = server_time("ann")
    _ = post_text("ann", "Date: 1 Jan 1999 19:00 +0000\r\n{article("<both@ann>", "art,french")}")
    post("ann", "<gone@ann>", "french")
    post("ann", "<art@ann>", "art")
    _ = teach("remove <gone@ann>")

    expect block("ann", "NEWNEWS * {since} GMT", "230") == ["<both@ann>", "<art@ann>"]
    expect block("ann", "NEWNEWS *,!art {since}", "230") == ["<both@ann>"]
    expect block("ann", "NEWNEWS art 991231 235959 gmt", "230").size == 3
    expect block("ann", "NEWNEWS * 99991231 000000", "230").is_empty()
  })
}

test "NEWGROUPS shows the groups added since a time" {
  with_posts(0, () => {
    wait(2s)
    since = server_time("ann")
    expect block("ann", "NEWGROUPS {since} GMT", "231").is_empty()
    _ = teach("group maths Algebra")
    _ = teach("group art Painting")
    expect block("ann", "NEWGROUPS {since}", "231") == ["maths 0 1 y"]
  })
}

test "a bad time is a syntax error" {
  with_posts(0, () => {
    for since in ["", "20270101", "20270230 000000", "20270101 000000 CET"] {
      expect code("ann", "NEWGROUPS {since}") == "501"
      expect code("ann", "NEWNEWS * {since}") == "501"
    }
  })
}

test "a post that's being saved during one visit is found by that visit or the next" {
  with_posts(0, () => {
    connect("bo")
    set_disk_fault(:slow(5s))
    ((since, first_visit), _) = tasks.all(
      () => {
        wait(2s)
        (server_time("bo"), block("bo", "NEWNEWS * 20000101 000000", "230"))
      },
      () => post("ann", "<1@ann>", "art"),
    )
    expect (first_visit + block("bo", "NEWNEWS * {since}", "230")).has("<1@ann>")
  })
}

test "DATE works while the disk is full" {
  with_posts(1, () => {
    set_disk_fault(:full)
    expect post_text("ann", article("<2@art>", "art")).starts_with("441 ")
    expect code("ann", "DATE") == "111"
  })
}
