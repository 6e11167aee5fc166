// The lists that show a teacher what's kept. Their fields have tabs between them.
import server/listener { Connection }
import ../article_format
import ../state { Article, format_places, State }
import ../wire { Block }
import ./orders { Listing }

// Sends the first line, and then the list as a block.
pub fn send(edit connection: Connection, state: State, listing: Listing, first_line: Str) {
  var block = Block(first_line)
  match listing {
    :courses => add_courses(edit block, edit connection, state)
    :pins => add_pins(edit block, edit connection, state)
  }

  block.finish(edit connection)
}

fn add_courses(edit block: Block, edit connection: Connection, state: State) {
  var pinned = Map<Text, Int>()
  for row in state.pins.all() {
    wire.let_others_run()
    state.read_article(row.key(), article => {
      for place in state.places_of(article) { pinned.increment(place.group) }
    })
  }

  for row in state.groups.all() {
    wire.let_others_run()
    name = row.key()
    counts = "{state.count_in(name)}\t{pinned.get(name) else 0}"
    whose = if state.own_days.has(name) { "own" } else { "default" }
    block.add(edit connection, "{name}\t{counts}\t{state.days_in(name)}\t{whose}")
  }
}

fn add_pins(edit block: Block, edit connection: Connection, state: State) {
  for row in state.articles.all_by(it => it.arrived) {
    wire.let_others_run()
    id = row.key()
    if state.pins.has(id) and state.has_article(id) {
      block.add(edit connection, row.read(article => pin_line(state, id, article)))
    }
  }
}

fn pin_line(state: State, id: Str, article: Article) -> Text {
  subject = printable(article_format.content_of(article.headers, "Subject"))
  "{id}\t{format_places(state.places_of(article))}\t{subject}"
}

// Puts `?` for each control character, and for each byte that isn't part of a character.
fn printable(bytes: [u8]) -> Text {
  var text = "", at = 0
  while at < bytes.size {
    (char, size) = bytes.decode_char(at) else ('?', 1)
    text.push_char(if Int(char) is 0..=0x1f | 0x7f..=0x9f { '?' } else { char })
    at += size
  }

  text
}
