// Compares the whole server with a plain model that's written from SPEC.md and RFC 3977, while two
// students read and post, a teacher removes posts, days pass and the power fails.
import random
import server/scenarios { day, move_clock, power_loss, start, wait }
import ./school { ask, block, connect, post, status, teach, with_school }

with scenarios

const groups: List<Text> = ["art", "french"]
const students: List<Text> = ["ann", "bo"]
const keep_days = 3

// A group's list has an entry for every post that it ever had, and post n is at n - 1.
type Model {
  posts: Map<Text, List<Text>> = Map.of(groups, group => (group, List<Text>())),
  alive: Map<Text, Int> = Map(),  // The day on which each post that's still there arrived.
  today: Int = 0,
  current_group: Map<Text, Text> = Map(),
  current_number: Map<Text, Int> = Map(),
}

fn Model.numbers(self, group: Str) -> List<Int> {
  all = List.filled_by(@posts[group].size, i => i + 1)
  all.filter(number => @alive.has(@posts[group][number - 1]))
}

fn Model.select(edit self, student: Str, group: Str) -> Text {
  if not @posts.has(group) { return "411" }
  numbers = @numbers(group)
  @current_group[student] = group
  @current_number.swap_remove(student)
  if numbers.is_empty() {
    return "211 0 {@posts[group].size + 1} {@posts[group].size} {group}"
  }

  @current_number[student] = numbers[0]
  "211 {numbers.size} {numbers[0]} {numbers[numbers.size - 1]} {group}"
}

fn Model.stat(edit self, student: Str, wanted: Int?) -> Text {
  group = @current_group.get(student) else return "412"
  number = wanted else (@current_number.get(student) else return "420")
  if not @numbers(group).has(number) {
    return if wanted is none { "420" } else { "423" }
  }

  @current_number[student] = number
  "223 {number} {@posts[group][number - 1]}"
}

fn Model.step(edit self, student: Str, command: Str) -> Text {
  numbers = @numbers(@current_group.get(student) else return "412")
  current = @current_number.get(student) else return "420"
  target = if command == "NEXT" {
    numbers.filter(number => number > current).min() else return "421"
  } else {
    numbers.filter(number => number < current).max() else return "422"
  }

  @stat(student, target)
}

// An error is compared by its code alone.
fn check(student: Str, line: Str, expected: Str) {
  response = status(student, line)
  expect (if response.starts_with("4") { response.first_bytes(3) } else { response[..] })
    == expected
}

fn take_a_step(edit model: Model, edit rng: random.Rng, turn: Int) {
  student = students[rng.below(2)]
  group = groups[rng.below(2)]
  number = rng.below(model.posts[group].size + 2)
  known_id = model.posts[group].get(number - 1) else "<nobody@x>"
  match rng.below(20) {
    0..=4 => {
      id = "<{turn}@x>"
      named: List<Text> = if rng.below(3) == 0 { groups } else { [group] }
      post(student, id, named.join(","))
      for name in named { model.posts[name].push(id) }
      model.alive[id] = model.today
    }
    5..=7 => {
      was_there = model.alive.swap_remove(known_id) is not none
      expect teach("remove {group}:{number}").starts_with("removed") == was_there
    }
    8..=9 => {
      name = if rng.below(4) == 0 { "latin" } else { group[..] }
      check(student, "GROUP {name}", model.select(student, name))
    }
    10..=14 => {
      command = if rng.below(2) == 0 { "NEXT" } else { "LAST" }
      check(student, command, model.step(student, command))
    }
    15 => check(student, "STAT {number}", model.stat(student, number))
    16 => {
      expected: Text = if model.alive.has(known_id) { "223 0 {known_id}" } else { "430" }
      check(student, "STAT {known_id}", expected)
    }
    17 => {
      listed = model.numbers(group).map(each_number => "{each_number}")
      expect ask(student, "LISTGROUP {group}") == [model.select(student, group)] + listed + ["."]
    }
    18 => {
      move_clock(day)
      wait(61s)
      model.today += 1
      model.alive.retain((_, arrived) => model.today - arrived < keep_days)
    }
    else => {
      power_loss()
      start([])
      for name in students { connect(name) }
      model.current_group.clear()
      model.current_number.clear()
    }
  }
}

test "the server agrees with a plain model" {
  var rng = random.new(each(0..8)), model = Model {}
  with_school(() => {
    _ = teach("keep {keep_days}")
    for student in students { connect(student) }
    for turn in 0..120 {
      take_a_step(edit model, edit rng, turn)
      for student in students { check(student, "STAT", model.stat(student, none)) }
    }

    expect block("ann", "NEWNEWS * 20000101 000000", "230").sorted() == model.alive.keys().sorted()
  })
}
