// Scenes of a session's start and end, and of the server's.
import server/scenarios {
  becomes_true, checkpoint, run_command, send_sigterm, start_command, wait, write_bytes,
}
import ./school { ask, block, code, lose_power, teach, with_school }

with scenarios

test "a session says what it can do, and ends at QUIT" {
  with_school(() => {
    expect block("ann", "CAPABILITIES", "101") == [
      "VERSION 2",
      "IMPLEMENTATION classnews",
      "READER",
      "POST",
      "NEWNEWS",
      "OVER MSGID",
      "HDR",
      "LIST ACTIVE ACTIVE.TIMES NEWSGROUPS OVERVIEW.FMT HEADERS",
    ]
    expect code("ann", "mode \t Reader ") == "200"
    expect block("ann", "HELP", "100").has("QUIT")

    response = write_bytes("ann", "QUIT\r\nHELP\r\n", 1s)
    expect response.bytes() == "205 Goodbye\r\n"
    expect response.is_closed()
  })
}

test "a bad command is refused, and the session goes on" {
  with_school(() => {
    for line in ["", "DANCE", "IHAVE <a@b>", "AUTHINFO USER ann", "STARTTLS"] {
      expect code("ann", line) == "500"
    }

    for line in ["MODE", "MODE STREAM", "QUIT now"] { expect code("ann", line) == "501" }
    expect write_bytes("ann", concat(["MODE ", [0xff], "\r\n"]), 1s).bytes().starts_with("501 ")
    expect code("ann", "HELP".pad_end(510)) == "100"
    expect ask("ann", "HELP".pad_end(511)) == ["501 Command line too long"]
    expect code("ann", "HELP") == "100"
  })
}

test "a teacher's groups survive a power failure" {
  with_school(() => {
    expect teach("group art Painting") == "changed the description of art"
    expect run_command("group bad,name Oops").exit_code == 2
    lose_power()
    expect block("ann", "LIST", "215") == ["art 0 1 y", "french 0 1 y"]
  })
}

test "a teacher's command fails if the server isn't running" {
  with_school(() => {
    send_sigterm()
    result = run_command("group maths Algebra")
    expect result.exit_code == 1 and result.stderr.contains("can't reach the server")
  })
}

test "an idle session is closed in silence after ten minutes" {
  with_school(() => {
    wait(9m)
    expect not write_bytes("ann", "", 1s).is_closed()
    response = write_bytes("ann", "", 2m)
    expect response.is_closed() and response.bytes().is_empty()
  })
}

test "a shutdown tells an idle reader, and doesn't wait for them" {
  with_school(() => {
    since = checkpoint()
    send_sigterm()
    expect since.exit_codes() == [0]
    expect checkpoint().at - since.at < 3_000
    expect write_bytes("ann", "", 1s).bytes().starts_with("400 ")
  })
}

test "a server that can't open the teacher's socket doesn't say that it's listening" {
  with_school(() => {
    second = run_command("serve --listen 127.0.0.1:8095 --data other")
    expect second.stderr.contains("already in use")
    expect (second.exit_code, second.stdout) == (1, "")
  })
}

test "a second server needs a data folder of its own, and its socket reaches it alone" {
  with_school(() => {
    serve = "serve --listen 127.0.0.1:8095 --socket other.sock"
    for (command, exit_code) in [("{serve}", 3), ("DATA_THERE=1 {serve} --data other", 2)] {
      refused = run_command(command)
      expect (refused.exit_code, refused.stdout) == (exit_code, "")
    }

    second = start_command("{serve} --data other")
    expect becomes_true(10s, () => second.stdout().starts_with("listening on"))
    expect teach("group maths M --socket other.sock") == "added maths"
    expect teach("courses --socket other.sock") == "maths\t0\t0\t180\tdefault"
    expect teach("courses") == "art\t0\t0\t180\tdefault\nfrench\t0\t0\t180\tdefault"
    second.signal(:term)
    expect second.wait_for_exit(10s) == some(0)
  })
}
