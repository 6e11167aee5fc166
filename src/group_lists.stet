// The LIST commands (RFC 3977, section 7.6).
import server/listener { Connection }
import ./commands { GroupList }
import ./article_format
import ./state { State }
import ./wildmat { Wildmat }
import ./wire { Block }

pub fn groups(edit connection: Connection, state: State, kind: GroupList, pattern: Wildmat) {
  var block = Block("215 List follows")
  for row in state.groups.all() {
    (name, group) = (row.key(), row.value())
    if not pattern.matches(name) { continue }
    line = match kind {
      :active => active_line(state, name)
      :active_times => "{name} {group.created.seconds()} teacher@{article_format.server_name}"
      :newsgroups => "{name}\t{group.description}"
    }

    block.add(edit connection, line)
  }

  block.finish(edit connection)
}

pub fn active_line(state: State, name: Str) -> Text {
  extent = state.extent(name)
  "{name} {extent.high} {extent.low} y"
}
