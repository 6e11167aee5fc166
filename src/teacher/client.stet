// The command's end of the teacher's socket.
import json
import net
import system
import server/listener
import ../wire
import ./orders { max_line_size, Order, Reply }

const answer_timeout = 60s

// Returns the reply, and the lines of any list. They're all read before any is printed, so that the
// server never waits for a teacher's pager.
pub fn send_order(server: net.Host, order: Order) -> (Reply, List<Text>) {
  socket = net.connect(server, 0) catch e {
    return unanswered("can't reach the server ({e}). Is it running, with the same --socket?")
  }

  var connection = listener.wrap_outgoing(socket.id(), answer_timeout)
  {
    connection.send("{json.encode(order)}\n")
    reply = json.decode<Reply>(connection.read_line(max_line_size).utf8_lossy())
    (reply, if reply.answer is :listed { read_list(edit connection) } else { [] })
  } catch _ {
    unanswered("the server didn't answer, so this may or may not have been done")
  }
}

fn unanswered(message: Str) -> (Reply, List<Text>) { (Reply { answer: :failed(message) }, []) }

fn read_list(edit connection: listener.Connection) -> List<Text> {
  var lines = List<Text>()
  while wire.unstuffed(connection.read_line(system.no_limit)) is some(line) {
    lines.push(line.utf8_lossy())
  }

  lines
}
