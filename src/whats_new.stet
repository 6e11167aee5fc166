// DATE, NEWGROUPS and NEWNEWS (RFC 3977, sections 7.1, 7.3 and 7.4). A newsreader saves what DATE
// tells it, and on its next visit asks for all that has arrived since.
import server/listener { Connection }
import server/saved_state
import ./dates
import ./group_lists
import ./refusal { Refusal }
import ./room
import ./state { State }
import ./timekeeping
import ./wildmat { Wildmat }
import ./wire { Block, send_line }

// This gives the time that's on disk, and no later one. Any post that can't be read yet will arrive
// at or after it, even if it's being saved now, or if the power fails and the clock is set back.
pub fn date(edit connection: Connection) {
  claim before dates.format(given) {
    last saved_state.Database<State>.state returned saved and saved.time == some(given)
  }

  timekeeping.tick()
  now = room.glance(state => state.time) else fail Refusal.store_down
  send_line(edit connection, "111 {dates.format(now)}")
}

pub fn groups(edit connection: Connection, state: State, since: Moment) {
  var block = Block("231 New newsgroups follow")
  for row in state.groups.all() {
    if row.value().created >= since {
      block.add(edit connection, group_lists.active_line(state, row.key()))
    }
  }

  block.finish(edit connection)
}

pub fn articles(edit connection: Connection, state: State, pattern: Wildmat, since: Moment) {
  // It lists all the new articles, and no others.
  claim every id: Text {
    if succeeds and is_news(state, pattern, since, id) { list_id(id: id) returned _ }
  }

  claim before list_id(_, _, id) { is_news(state, pattern, since, id) }

  wanted = matching_groups(state, pattern)
  var block = Block("230 New articles follow")
  arrivals = state.articles.all_by(it => it.arrived).from(since)
  prove every id: Text {
    if state.articles.row(id) is some(article) and article.arrived >= since {
      arrivals.rows_left().get(id) is not none
    }
  }

  for row in arrivals {
    invariant every id: Text {
      if is_news(state, pattern, since, id) {
        _rest.rows_left().get(id) is not none or list_id(id: id) returned _
      }
    }

    prove row.value().arrived >= since
    prove state.articles.row(row.key()) is some(article) and identical(article, row.value())

    wire.let_others_run()
    is_wanted = row.read(article => {
      article.places.any(place => wanted.has(place.group) and state.still_has(place))
    })

    if is_wanted { list_id(edit block, edit connection, row.key()) }
  }

  block.finish(edit connection)
}

fn matching_groups(state: State, pattern: Wildmat) -> Set<Text> {
  claim every name: Text {
    result.has(name) == (state.groups.row(name) is not none and pattern.matches(name))
  }

  Set.of(state.groups.all().keys().filter(name => pattern.matches(name)))
}

fn list_id(edit block: Block, edit connection: Connection, id: Text) {
  block.add(edit connection, id)
}

// The article arrived at or after that time, and is in a group that the pattern matches.
spec fn is_news(state: State, pattern: Wildmat, since: Moment, id: Text) -> Bool {
  state.articles.row(id) is some(article)
    and article.arrived >= since
    and any place in article.places {
      state.groups.row(place.group) is not none
        and state.still_has(place)
        and pattern.matches(place.group)
    }
}
