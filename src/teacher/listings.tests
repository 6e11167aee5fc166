import server/scenarios { move_clock, run_command, wait, write_bytes }
import ../school { article, code, post, post_text, teach, with_posts, with_school }

with scenarios

// Returns what the command prints, with `|` for a tab.
fn listed(command: Str) -> List<Text> {
  result = run_command(command)
  expect result.exit_code == 0
  result.stdout.lines().map(line => line.replace("\t", "|"))
}

expect printable([0, 0x1f, ' ', '~', 0x7f]) == "?? ~?"
expect printable("\u{80}\u{9b}\u{9f}\u{a0}é\u{fffd}😀") == "???\u{a0}é\u{fffd}😀"

// A character that's cut off, one that's overlong, and a surrogate.
expect printable([0xe2, 0x82, 'a', 0xc0, 0x9b, 0xed, 0xa0, 0x80, 0xf0]) == "??a??????"

test "no Subject can send a control character to a teacher's terminal" (subject: List<u8>) {
  expect not printable(subject).has_controls()
  if subject.utf8() is some(text) and not text.has_controls() { expect printable(subject) == text }
}

test "courses and pins show what's kept" {
  with_school(() => {
    expect listed("courses") == ["art|0|0|180|default", "french|0|0|180|default"]
    _ = teach("keep 365 --group art")
    _ = teach("group art Painting")
    (before, after) = article("<s@x>", "art,french").cut_text("Homework")
    sent = concat([before, "Leçon", [27], "[2J", [255], after else "", ".\r\n"])
    expect code("ann", "POST") == "340"
    expect write_bytes("ann", sent, 10s).bytes().starts_with("240 ")
    post("ann", "<2@x>", "french")
    _ = teach("pin french:1")
    expect listed("courses") == ["art|1|1|365|own", "french|2|1|180|default"]
    expect listed("pins") == ["<s@x>|art:1 french:1|Leçon?[2J?"]

    _ = teach("remove art:1")
    expect listed("courses") == ["art|0|0|365|own", "french|1|0|180|default"]
    expect run_command("pins").stdout == ""
  })
}

test "courses are in byte order of name" {
  with_school(() => {
    for name in ["art.1", "art-1", "Zoo", "art1", "art+"] { _ = teach("group {name} Course") }
    _ = teach("keep 36500")
    expect listed("courses") == ["Zoo", "art", "art+", "art-1", "art.1", "art1", "french"].map(
      name => "{name}|0|0|36500|default"
    )
  })
}

test "pins are in order of arrival, and then in byte order of ID" {
  with_school(() => {
    post("ann", "<z@x>", "art")
    wait(2s)
    _ = teach("keep")
    move_clock(-2h)  // The server's time stands still, so the rest arrive together.
    ids: List<Text> = ["<a>", "<b@x>", "<a!>", "<B@x>", "<a~>"]
    for id in ids { post("ann", id, "french") }
    for id in ids + ["<z@x>"] { _ = teach("pin '{id}'") }
    expect listed("pins").map(line => copy line.cut('|').0)
      == ["<z@x>", "<B@x>", "<a!>", "<a>", "<a~>", "<b@x>"]
    for command in ["pins", "courses"] {
      expect run_command(command).stderr.contains("trust-clock")
    }
  })
}

test "a long, folded Subject is listed whole, as OVER gives it" {
  with_school(() => {
    long = "é".repeat(30_000)
    _ = post_text("ann", article("<1@x>", "french,art").replace("Homework", "a\tb\r\n\t{long}"))
    _ = teach("pin art:1")
    expect listed("pins") == ["<1@x>|french:1 art:1|a b {long}"]
  })
}

test "whatever fails, a list is printed whole or not at all" {
  with_posts(2, () => {
    for number in 1..=2 { _ = teach("pin art:{number}") }
    result = simulate(() => run_command("pins"))
    whole = "<1@art>\tart:1\tHomework\n<2@art>\tart:2\tHomework\n"
    expect result.stdout == if result.exit_code == 0 { whole } else { "" }
  })
}
