import sim
import tasks
import time
import server/scenarios { becomes_true, move_clock, set_disk_fault, stored_rows, wait }
import ./school {
  article, block, code, connect, post, post_many, post_text, server_time, teach, with_posts,
  with_school,
}

with scenarios

test "NEWNEWS goes by arrival, names a cross-post once, and leaves out what was removed" {
  with_posts(1, () => {
    wait(2s)
    since = server_time("ann")
    _ = post_text("ann", "Date: 1 Jan 1999 19:00 +0000\r\n{article("<both@ann>", "art,french")}")
    post("ann", "<gone@ann>", "french")
    post("ann", "<art@ann>", "art")
    _ = teach("remove <gone@ann>")

    expect block("ann", "NEWNEWS * {since} GMT", "230") == ["<both@ann>", "<art@ann>"]
    expect block("ann", "NEWNEWS *,!art {since}", "230") == ["<both@ann>"]
    expect block("ann", "NEWNEWS art 991231 235959 gmt", "230").size == 3
    expect block("ann", "NEWNEWS * 99991231 000000", "230").is_empty()
  })
}

test "NEWGROUPS shows the groups added since a time" {
  with_school(() => {
    wait(2s)
    since = server_time("ann")
    expect block("ann", "NEWGROUPS {since} GMT", "231").is_empty()
    _ = teach("group maths Algebra")
    _ = teach("group art Painting")
    expect block("ann", "NEWGROUPS {since}", "231") == ["maths 0 1 y"]
  })
}

test "a bad time is a syntax error" {
  with_school(() => {
    for since in ["", "20270101", "20270230 000000", "20270101 000000 CET"] {
      expect code("ann", "NEWGROUPS {since}") == "501"
      expect code("ann", "NEWNEWS * {since}") == "501"
    }
  })
}

test "a post that's being saved during one visit is found by that visit or the next" {
  with_school(() => {
    connect("bo")
    set_disk_fault(:slow(5s))
    ((since, first_visit), _) = tasks.all(
      () => {
        wait(2s)
        (server_time("bo"), block("bo", "NEWNEWS * 20000101 000000", "230"))
      },
      () => post("ann", "<1@ann>", "art"),
    )
    expect (first_visit + block("bo", "NEWNEWS * {since}", "230")).has("<1@ann>")
  })
}

test "DATE works while the disk is full" {
  with_posts(1, () => {
    set_disk_fault(:full)
    expect post_text("ann", article("<2@art>", "art")).starts_with("441 ")
    expect code("ann", "DATE") == "111"
  })
}

test "what arrives at exactly the time given is new, and what came a millisecond before isn't" {
  sim.set_max_delay(0ms)
  with_school(() => {
    for (id, arrival) in [("<early@ann>", "18:59:59.999"), ("<exact@ann>", "19:00:00.000")] {
      stop_time_at(arrival)
      post("ann", id, "art")
      _ = teach("group at{arrival} Course".replace(":", "-"))
    }

    expect server_time("ann") == "20270301 190000"
    expect block("ann", "NEWNEWS art 20270301 190000", "230") == ["<exact@ann>"]
    expect block("ann", "NEWGROUPS 20270301 190000", "231") == ["at19-00-00.000 0 1 y"]
    expect block("ann", "NEWNEWS * 20270301 190001", "230").is_empty()
  })
}

// Brings the server's time to exactly this, by posting to `french`, and then sets the clock behind
// it. The simulator may deliver a post a millisecond late, so this aims that much early until it
// does.
fn stop_time_at(time_of_day: Str) {
  moment = time.parse("2027-03-01T{time_of_day}Z") else panic("it's a valid time")
  expect becomes_true(1m, () => {
    expect code("ann", "POST") == "340"
    move_clock(moment - 1ms - Clock.now())
    expect code("ann", "From: ann\r\nSubject: Hi\r\nNewsgroups: french\r\n.") == "240"
    move_clock(-1m)
    stored_rows("time").any(row => row.value == "{moment.ms()}")
  })
}

test "NEWNEWS finds a cross-post by any one of its groups" {
  with_school(() => {
    for name in ["latin", "maths", "music"] { _ = teach("group {name} Course") }
    post("ann", "<1@ann>", "art,french,latin,maths")
    for name in ["art", "french", "latin", "maths"] {
      expect block("ann", "NEWNEWS {name} 20000101 000000", "230") == ["<1@ann>"]
    }

    expect block("ann", "NEWNEWS music 20000101 000000", "230").is_empty()
  })
}

test "a long list of new articles is sent whole" {
  with_school(() => {
    ids = post_many(1_500, "french")  // Their IDs fill more than one piece of a block.
    expect block("ann", "NEWNEWS french 20000101 000000", "230").sorted() == ids.sorted()
  })
}
