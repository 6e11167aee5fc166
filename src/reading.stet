// The commands that select a group, and that fetch and step through its articles (RFC 3977,
// sections 6.1 and 6.2).
import server/listener { Connection }
import ./commands { Part, Range }
import ./cursor { Cursor, Direction, Found, Target }
import ./state { State }
import ./wire { Block }

pub fn group(edit cursor: Cursor, state: State, name: Str) -> Text {
  cursor.select(state, name)
  group_status(state, name)
}

pub fn list_group(
  edit connection: Connection,
  edit cursor: Cursor,
  state: State,
  named: Text?,
  range: Range,
) {
  // It lists all of the group's numbers in the range, and no others.
  claim every number: Int {
    if succeeds and is_in_range(state, named else (old cursor).group, range, number) {
      list_number(number: number) returned _
    }
  }

  claim before list_number(_, _, number) {
    is_in_range(state, named else (old cursor).group, range, number)
  }

  name = named else cursor.current_group()
  cursor.select(state, name)

  var block = Block(group_status(state, name))
  for row in state.numbers_between(name, range.low, range.high) {
    invariant every number: Int {
      if is_in_range(state, name, range, number) and _rest.rows_left().get((name, number)) is none {
        list_number(number: number) returned _
      }
    }

    list_number(edit block, edit connection, row.key().1)
  }

  block.finish(edit connection)
}

spec fn is_in_range(state: State, group: Text?, range: Range, number: Int) -> Bool {
  group is some(name) and state.has_number(name, number) and range.low <= number <= range.high
}

fn list_number(edit block: Block, edit connection: Connection, number: Int) {
  block.add(edit connection, "{number}")
}

fn group_status(state: State, name: Str) -> Text {
  extent = state.extent(name)
  "211 {extent.count} {extent.low} {extent.high} {name}"
}

// The code of a response that names an article, and sends none of it.
const article_exists = 223

pub fn step(edit cursor: Cursor, state: State, direction: Direction) -> Text {
  article_status(article_exists, cursor.step(state, direction))
}

pub fn stat(edit cursor: Cursor, state: State, target: Target) -> Text {
  article_status(article_exists, cursor.fetch(state, target))
}

fn article_status(code: Int, found: Found) -> Text { "{code} {found.number} {found.id}" }

pub fn fetch(
  edit connection: Connection,
  edit cursor: Cursor,
  state: State,
  part: Part,
  target: Target,
) {
  found = cursor.fetch(state, target)
  var block = Block(article_status(part.code, found))
  if part is :head | :article {
    block.add_lines(edit connection, state.read_article(found.id, article => article.head()))
  }

  if part is :article { block.add(edit connection, "") }
  if part is :body | :article {
    state.read_body(found.id, body => block.add_lines(edit connection, body))
  }

  block.finish(edit connection)
}
