// Scenes of a session's start and end, and of the server's.
import server/scenarios { checkpoint, run_command, send_sigterm, wait, write_bytes }
import ./school { ask, block, code, lose_power, teach, with_school }

with scenarios

test "a session says what it can do, and ends at QUIT" {
  with_school(() => {
    expect block("ann", "CAPABILITIES", "101") == [
      "VERSION 2",
      "IMPLEMENTATION classnews",
      "READER",
      "POST",
      "NEWNEWS",
      "OVER MSGID",
      "HDR",
      "LIST ACTIVE ACTIVE.TIMES NEWSGROUPS OVERVIEW.FMT HEADERS",
    ]
    expect code("ann", "mode \t Reader ") == "200"
    expect block("ann", "HELP", "100").has("QUIT")

    response = write_bytes("ann", "QUIT\r\nHELP\r\n", 1s)
    expect response.bytes() == "205 Goodbye\r\n"
    expect response.is_closed()
  })
}

test "a bad command is refused, and the session goes on" {
  with_school(() => {
    for line in ["", "DANCE", "IHAVE <a@b>", "AUTHINFO USER ann", "STARTTLS"] {
      expect code("ann", line) == "500"
    }

    for line in ["MODE", "MODE STREAM", "QUIT now"] { expect code("ann", line) == "501" }
    expect write_bytes("ann", concat(["MODE ", [0xff], "\r\n"]), 1s).bytes().starts_with("501 ")
    expect code("ann", "HELP".pad_end(510)) == "100"
    expect ask("ann", "HELP".pad_end(511)) == ["501 Command line too long"]
    expect code("ann", "HELP") == "100"
  })
}

test "a teacher's groups survive a power failure" {
  with_school(() => {
    expect teach("group art Painting") == "changed the description of art"
    expect run_command("group bad,name Oops").exit_code == 2
    lose_power()
    expect block("ann", "LIST", "215") == ["art 0 1 y", "french 0 1 y"]
  })
}

test "a teacher's command fails if the server isn't running" {
  with_school(() => {
    send_sigterm()
    result = run_command("group maths Algebra")
    expect result.exit_code == 1 and result.stderr.contains("can't reach the server")
  })
}

test "an idle session is closed in silence after ten minutes" {
  with_school(() => {
    wait(9m)
    expect not write_bytes("ann", "", 1s).is_closed()
    response = write_bytes("ann", "", 2m)
    expect response.is_closed() and response.bytes().is_empty()
  })
}

test "a shutdown tells an idle reader, and doesn't wait for them" {
  with_school(() => {
    since = checkpoint()
    send_sigterm()
    expect since.exit_codes() == [0]
    expect checkpoint().at - since.at < 3_000
    expect write_bytes("ann", "", 1s).bytes().starts_with("400 ")
  })
}

test "a server that can't open the teacher's socket doesn't say that it's listening" {
  with_school(() => {
    second = run_command("serve --listen 127.0.0.1:8095 --data other")
    expect second.stderr.contains("already in use")
    expect (second.exit_code, second.stdout) == (1, "")
  })
}
