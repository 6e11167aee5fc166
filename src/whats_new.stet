// DATE, NEWGROUPS and NEWNEWS (RFC 3977, sections 7.1, 7.3 and 7.4). A newsreader saves what DATE
// tells it, and on its next visit asks for all that has arrived since.
import tasks
import server/listener { Connection }
import server/rules
import ./dates
import ./lists
import ./refusal { Refusal }
import ./state { database, State }
import ./wildmat { Wildmat }
import ./wire { Block, send_line }

// A post gets its arrival time before it's on disk, and can't be read until it is. So the time
// comes from an empty change, which waits its turn behind such posts. With Clock.now(), one could
// be too late for this visit's NEWNEWS and too early for the next one's.
pub fn date(edit connection: Connection) {
  now = database.change(rules.no_caller(), (_, tx) => tx.now) catch e {
    Log.line("can't wait for the posts that are being saved: {e}")
    fail Refusal.store_down
  }

  send_line(edit connection, "111 {dates.format(now)}")
}

pub fn groups(edit connection: Connection, state: State, since: Moment) {
  var block = Block("231 New newsgroups follow")
  for row in state.groups.all() {
    if row.value().created >= since {
      block.add(edit connection, lists.active_line(state, row.key()))
    }
  }

  block.finish(edit connection)
}

pub fn articles(edit connection: Connection, state: State, pattern: Wildmat, since: Moment) {
  wanted = Set.of(state.groups.all().keys().filter(name => pattern.matches(name)))
  var block = Block("230 New articles follow")
  for row in state.articles.all_by(it => it.arrived).from(since) {
    // A search that finds little sends little, so nothing else would give other readers a turn.
    if not tasks.yield_now() { fail listener.EndReason.aborted }

    if row.value().places.any(place => wanted.has(place.group)) {
      block.add(edit connection, row.key())
    }
  }

  block.finish(edit connection)
}
