// The built server's clock can't be moved, so these write the past straight to its data folder.
// Call them with that store open, while the server is stopped.
import tasks
import uuid
import server/rules
import /src/names { GroupName }
import /src/posting
import /src/state { database }
import ./school { required_headers }

pub fn add_groups(names: [GroupName], created: Moment) {
  database.change(rules.no_caller(), (state, tx) => {
    for name in names { _ = state.set_group(name, "A course", min(created, tx.now)) }
  })
}

// Their IDs are `<0@host>`, `<1@host>` and so on.
pub fn write_posts(host: Str, count: Size, groups: Str, arrived: Moment, is_pinned: Bool = false) {
  head = required_headers.replace("art", groups)
  _ = tasks.map_index(count, max_tasks: 500, i => {
    post = posting.parse("{head}Message-ID: <{i}@{host}>\r\n\r\nHi\r\n", arrived, uuid.nil)
    database.change(rules.no_caller(), (state, tx) => state.add(post, min(arrived, tx.now)))
    if is_pinned {
      _ = database.change(rules.no_caller(), (state, _) => state.set_pinned(post.id, true))
    }
  })
}
