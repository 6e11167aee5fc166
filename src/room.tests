// Scenes in which room is made while students are slow to read. The server only thinks that memory
// is short here, so the scripts test that it doesn't run out.
import runtime
import server/scenarios { checkpoint, day, run_command, send_sigterm, wait, write_bytes }
import ./school { ask, block, code, connect, pass, post_many, restart, status, teach, with_school }

with scenarios

const posts = 600

// Runs the scene once `art` has more than a socket holds, ten days old.
fn with_full_group(scene: fn()) {
  with_school(() => {
    _ = post_many(posts, "art", "x".repeat(240))
    pass(day * 10)
    runtime.simulate_memory_shortage(true)
    scene()
  })
}

// The student asks for a long response, and doesn't read it yet.
fn stall(student: Str, request: Str = "OVER 1-") {
  connect(student)
  _ = ask(student, "GROUP art")
  expect write_bytes(student, "{request}\r\n", 0s).bytes().is_empty()
}

// They then read it all, and are still connected.
fn expect_whole(student: Str) {
  lines = write_bytes(student, "", 1s).bytes().utf8_lossy().lines().map(line => copy line)
  expect lines.size > 2 and lines.last() == some(".")
  expect code(student, "DATE") == "111"
}

// Their connection has been closed, without the final dot.
fn expect_cut_off(student: Str) {
  response = write_bytes(student, "", 1s)
  expect response.is_closed() and not response.bytes().ends_with("\r\n.\r\n")
}

test "a download that holds up a removal for too long is ended without its dot, and no other is" {
  with_full_group(() => {
    stall("bo", each("OVER 1-", "HDR Message-ID 1-", "NEWNEWS * 20000101 000000"))
    asked = Clock.monotonic()
    expect teach("remove art:1").starts_with("removed ")
    expect patience - 1s < Clock.monotonic() - asked < patience + 1s
    expect_cut_off("bo")
    expect status("ann", "GROUP art") == "211 {posts - 1} 2 {posts} art"
  })
}

test "with room to spare, a removal neither waits for a download nor ends it" {
  with_full_group(() => {
    runtime.simulate_memory_shortage(false)
    stall("bo")
    asked = Clock.monotonic()
    expect teach("remove art:1").starts_with("removed ")
    expect teach("delete-group art --yes") == "deleted art"
    expect Clock.monotonic() - asked < 1s
    wait(50s)
    expect_whole("bo")
  })
}

test "with room to spare, a download outlasts a pause of 45 seconds, but not one of 90" {
  with_full_group(() => {
    runtime.simulate_memory_shortage(false)
    whole = ask("ann", "GROUP art\r\nOVER 1-")[1..].map(line => "{line}\r\n").join("")
    expect whole.count("\n") == posts + 2

    stall("bo")
    wait(45s)
    expect write_bytes("bo", "", 1s).bytes().utf8_lossy() == whole
    expect code("bo", "DATE") == "111"

    stall("bo")
    wait(90s)
    expect_cut_off("bo")
  })
}

test "a deletion is answered behind a download, and doesn't end it" {
  with_full_group(() => {
    stall("bo")
    wait(patience)
    asked = Clock.monotonic()
    expect teach("delete-group art --yes") == "deleted art"
    expect Clock.monotonic() - asked < 11s
    expect code("ann", "GROUP french") == "211"
    wait(20s)
    expect_whole("bo")
  })
}

test "downloads that keep overlapping are all whole, and due posts still expire" {
  with_full_group(() => {
    _ = teach("keep 365 --group french")
    runtime.simulate_memory_shortage(false)
    _ = post_many(posts, "french", "y".repeat(240))
    runtime.simulate_memory_shortage(true)
    _ = teach("keep 5 --yes")

    // One starts every 5 s, and is read 10 s later.
    end = Clock.monotonic() + 2m
    var count = 0
    while Clock.monotonic() < end {
      stall("student-{count}", "NEWNEWS french 20000101 000000")
      if count >= 2 { expect_whole("student-{count - 2}") }
      count += 1
      wait(5s)
    }

    expect status("ann", "GROUP art") == "211 0 {posts + 1} {posts} art"
  })
}

test "teachers who make room at the same time are all answered, and reading then goes on" {
  with_full_group(() => {
    stall("bo")
    commands: List<Text> = ["remove art:1", "remove art:2", "delete-group french", "pins"]
    exit_codes = tasks.map(commands, command => run_command(command).exit_code)
    expect exit_codes == [0, 0, 0, 0]
    expect block("ann", "LISTGROUP art 1-3", "211") == ["3"]
  })
}

test "a shutdown doesn't wait for a removal's turn" {
  with_full_group(() => {
    stall("bo")
    since = checkpoint()
    _ = tasks.all(
      () => run_command("remove art:1"),
      () => {
        wait(1s)
        send_sigterm()
      },
    )

    expect since.exit_codes().has(0) and checkpoint().at - since.at < 6_000
    runtime.simulate_memory_shortage(false)
    restart()
    expect status("ann", "GROUP art") == "211 {posts} 1 {posts} art"
  })
}
