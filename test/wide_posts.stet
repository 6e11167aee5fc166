// Checks that the built server can expire and clear posts that are each in very many groups, while
// a student is answered.
import io
import /src/names { GroupName }
import ./old_posts { add_groups, change_data, write_posts }
import ./school { as_student, ask, fill_memory, output_of, read_until, teach, with_school }

// The posts of each shape take most of the room that there is. With long names or the most groups,
// they have nearly 64 KiB of headers.
table Shape   | groups: Size | name_size: Size | host_size: Size | posts: Size {
  some_groups | 900          | 3               | 1               | 200
  long_ids    | 200          | 3               | 244             | 200
  long_names  | 250          | 255             | 1               | 70
  many_groups | 3_000        | 3               | 1               | 60
  most_groups | 16_000       | 3               | 1               | 10
}

type Cause = expiry | deletion

fn main() {
  check_ordinary_post_behind()
  for shape in Shape.all {
    names = fill_with(shape)
    copy_folder("data", "full")
    for cause in Cause.all {
      copy_folder("full", "data")
      check_all_go(shape, names, cause)
    }
  }
}

fn check_ordinary_post_behind() {
  start = Clock.now() - 24h * 10
  courses = List.filled_by(599, i => GroupName("evening.course-{i}"))
  add_groups(courses + ["art", "french"], start)
  write_posts("wide", 200, "art,{courses.join(",")}", start)
  write_posts("ordinary", 1, "french", start + 1h)

  with_school(memory: "48M", () => {
    if not output_of(["keep", "5", "--yes"]).ends_with("\n201 posts will expire\n") {
      panic("keep miscounted")
    }
  })

  // A restart saves waiting a minute for the next sweep.
  with_school(memory: "48M", () => {
    read_until("french", "211 0 2 1 french", 30s)
    as_student(connection => { _ = ask(edit connection, "GROUP art", "211 0 201 200 art") })
  })
}

// Leaves data that fills memory with these posts, and then with others. Returns their groups.
fn fill_with(shape: Shape) -> List<GroupName> {
  io.remove_tree("data")
  start = Clock.now() - 24h * 10
  names = List.filled_by(shape.groups, i => GroupName((i + 20_000).to_radix(36, shape.name_size)))
  add_groups(names, start)
  write_posts("x".repeat(shape.host_size), shape.posts, names.join(","), start)

  with_school(memory: "48M", () => fill_memory())
  names
}

fn copy_folder(from: Path, to: Path) {
  io.remove_tree(to)
  io.make_folders(to)
  for name in io.list_names(from) { io.copy_file("{from}/{name}", "{to}/{name}") }
}

fn check_all_go(shape: Shape, names: [GroupName], cause: Cause) {
  Log.line("trying {cause.name} with {shape.name}")

  // The server then starts with all of the work to do.
  change_data((state, _) => match cause {
    :expiry => state.keep_days = 5
    :deletion => for name in names { _ = state.delete_group(name) }
  })

  with_school(memory: "48M", () => match cause {
    :expiry => read_until(names[0], "211 0 {shape.posts + 1} {shape.posts} {names[0]}", 30s)
    :deletion => teach(["delete-group", "art"])  // This answers once nothing is left to clear.
  })

  is_anything_left = change_data((state, _) => {
    fillers = state.count_in("filler")
    state.numbers.size() != fillers or state.articles.size() != fillers
  })

  if is_anything_left { panic("something was left of the wide posts") }
}
