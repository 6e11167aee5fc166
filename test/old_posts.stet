// The built server's clock can't be moved, so these write the past straight to its data folder.
// Call them while the server is stopped.
import tasks
import uuid
import server/rules
import server/saved_state
import /src/names { GroupName }
import /src/article_format
import /src/state { database, State }
import ./school { required_headers }

// Makes one change to the data, and returns its result.
pub fn change_data<R: Copy + Owned>(change: saved_state.Edit<State, R>) -> R {
  with saved_state.Store = open_data() {
    database.upkeep().run(() => database.change(rules.no_caller(), change))
  }
}

fn open_data() -> saved_state.OpenStore<State> { database.open_in("data") }

pub fn add_groups(names: [GroupName], created: Moment) {
  change_data((state, tx) => {
    for name in names { _ = state.set_group(name, "A course", min(created, tx.now)) }
  })
}

// Their IDs are `<0@host>`, `<1@host>` and so on.
pub fn write_posts(host: Str, count: Size, groups: Str, arrived: Moment, is_pinned: Bool = false) {
  head = required_headers.replace("art", groups)
  with saved_state.Store = open_data() {
    _ = database.upkeep().run(() => tasks.map_index(count, max_tasks: 500, i => {
      post = article_format.parse("{head}Message-ID: <{i}@{host}>\r\n\r\nHi\r\n", arrived, uuid.nil)
      database.change(rules.no_caller(), (state, tx) => state.add(post, min(arrived, tx.now)))
      if is_pinned {
        _ = database.change(rules.no_caller(), (state, _) => state.set_pinned(post.id, true))
      }
    }))
  }
}
