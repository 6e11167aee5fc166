// The commands that show some fields of many articles: OVER and HDR (RFC 3977, section 8), and
// XOVER and XHDR, which many newsreaders still use in their place (RFC 2980).
import server/listener { Connection }
import ./commands { Field, Selection }
import ./cursor { Cursor, Found }
import ./article_format
import ./refusal { Refusal }
import ./state { Article, State }
import ./wire { Block }

// The fields of an overview line, as LIST OVERVIEW.FMT names them.
pub const format: List<Text> = [
  "Subject:", "From:", "Date:", "Message-ID:", "References:", ":bytes", ":lines", "Xref:full",
]

// What HDR can show, as LIST HEADERS names it. The colon alone stands for any header.
pub const hdr_fields: List<Text> = [":", ":bytes", ":lines"]

pub fn over(edit connection: Connection, cursor: Cursor, state: State, selection: Selection) {
  send_each(edit connection, cursor, state, selection, "224 Overview follows", (found, article) => {
    var line = copy "{found.number}".bytes
    for name in ["Subject", "From", "Date", "Message-ID", "References"] {
      line.extend(concat(["\t", header_of(found.id, article, name)]))
    }

    xref = article_format.content_of(article.headers, "Xref")
    concat([line, "\t{article.size()}\t{article.body_lines}\tXref: ", xref])
  })
}

// It differs from OVER in its code for an empty range.
pub fn xover(edit connection: Connection, cursor: Cursor, state: State, selection: Selection) {
  over(edit connection, cursor, state, selection) catch Refusal.empty_range {
    fail Refusal.nothing_selected
  }
}

pub fn hdr(
  edit connection: Connection,
  cursor: Cursor,
  state: State,
  field: Field,
  selection: Selection,
) {
  send_each(edit connection, cursor, state, selection, "225 Headers follow", (found, article) => {
    concat(["{found.number} ", value_of(found.id, article, field)])
  })
}

// It differs from HDR in its codes, and in naming an article as it was asked for.
pub fn xhdr(
  edit connection: Connection,
  cursor: Cursor,
  state: State,
  field: Field,
  selection: Selection,
) {
  send_each(edit connection, cursor, state, selection, "221 Headers follow", (found, article) => {
    label = if selection is :one(:id(_)) { found.id } else { "{found.number}" }
    concat(["{label} ", value_of(found.id, article, field)])
  }) catch Refusal.empty_range {
    fail Refusal.nothing_selected
  }
}

fn value_of(id: Str, article: Article, field: Field) -> List<u8> {
  match field {
    :header(name) => header_of(id, article, name)
    :bytes => "{article.size()}".bytes
    :lines => "{article.body_lines}".bytes
  }
}

// A newsreader matches the ID with its replies' References, so it's given without any padding.
fn header_of(id: Str, article: Article, name: Str) -> List<u8> {
  if name.equals_no_case_ascii("Message-ID") { return id.bytes }
  article_format.content_of(article.headers, name)
}

// Sends a line for each article that's selected, or refuses if there are none.
fn send_each(
  edit connection: Connection,
  cursor: Cursor,
  state: State,
  selection: Selection,
  status: Str,
  line_for: fn(Found, Article) -> List<u8>,
) {
  var block = Block(status)
  match selection {
    :one(target) => {
      found = cursor.find(state, target)
      line = state.read_article(found.id, article => line_for(found, article))
      block.add(edit connection, line)
    }
    :range(range) => {
      group = cursor.current_group()
      if state.numbers_between(group, range.low, range.high).limit(1).count() == 0 {
        fail Refusal.empty_range
      }

      for row in state.numbers_between(group, range.low, range.high) {
        wire.let_others_run()
        found = Found { number: row.key().1, id: row.value() }
        line = state.read_article(found.id, article => line_for(found, article))
        block.add(edit connection, line)
      }
    }
  }

  block.finish(edit connection)
}
