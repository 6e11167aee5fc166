// Lines and multi-line blocks, as they go over a connection (RFC 3977, section 3.1.1).
import tasks
import server/listener { Connection }

// A long block is sent in pieces of about this size, so that it's never in memory all at once.
const piece_size = 16 << 10

pub fn send_line(edit connection: Connection, line: Str) { connection.send("{line}\r\n") }

// A multi-line response that's being sent.
pub type Block { unsent: List<u8> }

pub fn Block.new(status: Str) -> Block { Block { unsent: concat([status, "\r\n"]) } }

pub fn Block.add(edit self, edit connection: Connection, line: [u8]) {
  @write(edit connection, stuffing(line))
  for piece in line.chunks(piece_size) { @write(edit connection, piece) }
  @write(edit connection, "\r\n")
}

pub fn Block.add_lines(edit self, edit connection: Connection, text: [u8]) {
  each_line(text, line => @add(edit connection, line))
}

fn Block.write(edit self, edit connection: Connection, bytes: [u8]) {
  @unsent.extend(bytes)
  if @unsent.size >= piece_size {
    connection.send(@unsent)
    @unsent.clear()
  }
}

pub fn Block.finish(take self, edit connection: Connection) {
  connection.send(concat([@unsent, ".\r\n"]))
}

pub fn send_block(edit connection: Connection, status: Str, lines: [Text]) {
  var block = Block(status)
  for line in lines { block.add(edit connection, line) }
  block.finish(edit connection)
}

// Call this for each article that a response goes through. It may do much work and send little, and
// then nothing else gives other connections a turn.
pub fn let_others_run() {
  if not tasks.yield_now() { fail listener.EndReason.aborted }
}

// What's sent before a line. A leading dot is doubled, so that it can't be taken for a block's end.
fn stuffing(line: [u8]) -> List<u8> {
  if line.first() == some('.') { ['.'] } else { [] }
}

// Reads a block up to its final dot, and returns its lines, each ending with CRLF. Returns none if
// that's over `max_size` bytes, but still reads to the end, so that the rest isn't run as commands.
//
// If the first line ends with CRLF, a bare LF is only text to the sender, who won't have doubled a
// dot after it. Then only CRLF, dot, CRLF ends the block.
pub fn read_block(edit connection: Connection, max_size: Size) -> List<u8>? {
  var text = List<u8>(), fits = true, needs_crlf: Bool? = none, ends_line = true
  loop {
    starts_line = ends_line
    received = read_or_skip_line(edit connection, max_size)
    if needs_crlf is none { needs_crlf = connection.had_crlf }
    ends_line = connection.had_crlf or needs_crlf == some(false)
    sent = received else {
      fits = false
      continue
    }

    line = match unstuffed(sent) {
      none if starts_line and ends_line => return if fits { text } else { none }
      some(meant) if starts_line => meant
      else => sent[..]
    }

    if text.size + line.size + 2 > max_size { fits = false }
    if fits {
      text.extend(line)
      text.extend("\r\n")
    }
  }
}

// Returns none for a line that's too long. Unlike `skip_line`, this still sets `had_crlf`.
fn read_or_skip_line(edit connection: Connection, max_size: Size) -> List<u8>? {
  var fits = true
  loop {
    line = connection.read_line(max_size) catch :too_long {
      connection.skip(max_size)
      fits = false
      continue
    }

    return if fits { line } else { none }
  }
}

// Returns the line that was meant, or none for the dot that ends a block.
pub fn unstuffed(sent: [u8]) -> [u8]? {
  if sent.first() != some('.') { sent } else if sent.size > 1 { sent[1..] } else { none }
}

// Calls `visit` with each line of the text, without its CRLF.
pub fn each_line<E>(text: [u8], visit: fn([u8]) fails E) fails E {
  var rest = text
  while not rest.is_empty() {
    (line, after) = rest.cut_bytes("\r\n")
    visit(line)
    rest = after else return
  }
}

// No line of an article can end its block early, or be changed on its way.
pub proof fn any_line_survives_sending(line: List<u8>) {
  require line.size < Size.max_items()

  claim unstuffed(stuffing(line) + line) is some(received) and received == line
}
