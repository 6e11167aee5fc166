// Compares the whole server with a plain model that's written from SPEC.md and RFC 3977, while two
// students read, post and make mistakes, a teacher removes posts, skips numbers, deletes groups and
// chooses what's kept, days pass and the power fails.
import random
import server/scenarios { close, day, move_clock, wait }
import ./school { ask, block, connect, lose_power, status, teach, with_school }

with scenarios

const groups: List<Text> = ["art", "french", "latin", "maths"]
const students: List<Text> = ["ann", "bo"]
const keep_days = 3
const skipped = "<skipped@x>"

// Most of these are a slip away from a command that would move the reader.
const malformed: List<(Text, Text)> = [
  ("GROUP", "501"),
  ("GROUP french art", "501"),
  ("LISTGROUP french 1-x", "501"),
  ("LISTGROUP french 1 2", "501"),
  ("NEXT 1", "501"),
  ("LAST 1", "501"),
  ("ARTICLE 1 2", "501"),
  ("STAT 1-2", "501"),
  ("BODY <1@x", "501"),
  ("OVER 1-2-3", "501"),
  ("HDR", "501"),
  ("HDR :score 1", "503"),
  ("NEWNEWS * 2027", "501"),
  ("POST now", "501"),
  ("GROUP french".pad_end(511), "501"),
  ("IHAVE <1@x>", "500"),
  ("", "500"),
]

// ## The model

// No two posts have the same head or body. Their lines are as they're meant, without added dots.
data Posted { head: List<Text>, body: List<Text>, turn: Int, day: Int }

fn Posted.header(self, name: Str) -> Text {
  @head.filter_map(line => line.strip_prefix("{name}: ")).first() else ""
}

fn Posted.lines(self) -> List<Text> { @head + [""] + @body }

// How a command names its articles. Only OVER and HDR take a range.
type Argument = nothing | id(Text) | number(Int) | range(Int, Int?)

fn Argument.written(self) -> Text {
  match self {
    :nothing => ""
    :id(id) => id
    :number(number) => "{number}"
    :range(low, some(high)) => "{low}-{high}"
    :range(low, none) => "{low}-"
  }
}

type Refused { code: Text }

// A group's list has an entry for every post that it ever had and every number that it skipped, and
// number n is at n - 1. Deleting the group leaves them all as if they had been skipped.
type Model {
  posts: Map<Text, List<Text>> = Map.of(groups, group => (group, List<Text>())),
  alive: Map<Text, Posted> = Map(),
  deleted: Set<Text> = Set(),
  used_ids: Set<Text> = Set(),
  today: Int = 0,
  school_days: Int = keep_days,
  own_days: Map<Text, Int> = Map(),
  pinned: Set<Text> = Set(),
  current_group: Map<Text, Text> = Map(),
  current_number: Map<Text, Int> = Map(),
  last_visit: Map<Text, (Int, Text)> = Map(),  // The turn, and what DATE said then.
}

fn Model.names(self) -> List<Text> { groups.filter(name => not @deleted.has(name)) }

fn Model.numbers(self, group: Str) -> List<Int> {
  all = List.filled_by(@posts[group].size, i => i + 1)
  all.filter(number => @alive.has(@posts[group][number - 1]))
}

// Returns the low and high water marks.
fn Model.marks(self, group: Str) -> (Int, Int) {
  numbers = @numbers(group)
  (numbers.min() else @posts[group].size + 1, numbers.max() else @posts[group].size)
}

fn Model.group_of(self, student: Str) -> Text {
  @current_group.get(student) else fail Refused { code: "412" }
}

fn Model.select(edit self, student: Str, group: Str) -> Text {
  if not @names().has(group) { fail Refused { code: "411" } }
  @current_group[student] = group
  @current_number.swap_remove(student)
  if @numbers(group).min() is some(first) { @current_number[student] = first }
  (low, high) = @marks(group)
  "211 {@numbers(group).size} {low} {high} {group}"
}

// Returns the number and the ID of each article that the argument names.
fn Model.named(self, student: Str, command: Str, argument: Argument) -> List<(Int, Text)> {
  if argument is :id(id) {
    return if @alive.has(id) { [(0, id)] } else { fail Refused { code: "430" } }
  }

  group = @group_of(student)
  numbers = @numbers(group).filter(number => match argument {
    :range(low, high) => low <= number <= (high else number)
    :number(wanted) => number == wanted
    else => some(number) == @current_number.get(student)
  })

  // RFC 2980 has no 423 for its commands.
  if numbers.is_empty() {
    fail Refused {
      code: if argument is :nothing or command is "XOVER" | "XHDR" { "420" } else { "423" },
    }
  }

  numbers.map(number => (number, @posts[group][number - 1]))
}

fn Model.fetch(edit self, student: Str, command: Str, argument: Argument) -> List<Text> {
  (number, id) = @named(student, command, argument)[0]
  if argument is :number(_) { @current_number[student] = number }
  match command {
    "ARTICLE" => ["220 {number} {id}"] + as_block(@alive[id].lines())
    "HEAD" => ["221 {number} {id}"] + as_block(@alive[id].head)
    "BODY" => ["222 {number} {id}"] + as_block(@alive[id].body)
    else => ["223 {number} {id}"]
  }
}

fn Model.step(edit self, student: Str, command: Str) -> List<Text> {
  numbers = @numbers(@group_of(student))
  current = @current_number.get(student) else fail Refused { code: "420" }
  target = if command == "NEXT" {
    numbers.filter(number => number > current).min() else fail Refused { code: "421" }
  } else {
    numbers.filter(number => number < current).max() else fail Refused { code: "422" }
  }

  @fetch(student, "STAT", :number(target))
}

fn Model.overview(self, student: Str, command: Str, argument: Argument) -> List<Text> {
  lines = @named(student, command, argument).map(((number, id)) => {
    posted = @alive[id]
    fields =
      ["Subject", "From", "Date", "Message-ID", "References"].map(name => posted.header(name))
    size = posted.lines().sum(line => line.size + 2)
    "{number}\t{fields.join("\t")}\t{size}\t{posted.body.size}\tXref: {posted.header("Xref")}"
  })

  ["224"] + as_block(lines)
}

fn Model.subjects(self, student: Str, command: Str, argument: Argument) -> List<Text> {
  lines = @named(student, command, argument).map(((number, id)) => {
    label = if command == "XHDR" and argument is :id(_) { id } else { "{number}" }
    "{label} {@alive[id].header("Subject")}"
  })

  [if command == "XHDR" { "221" } else { "225" }] + as_block(lines)
}

fn Model.forget_place(edit self, student: Str) {
  @current_group.swap_remove(student)
  @current_number.swap_remove(student)
}

fn Model.days_of(self, group: Str) -> Int { @own_days.get(group) else @school_days }

fn Model.due_ids(self) -> List<Text> {
  @alive.keys().filter(id => {
    longest = groups.filter(name => @posts[name].has(id)).map(name => @days_of(name)).max()
    not @pinned.has(id) and longest is some(days) and @today - @alive[id].day >= days
  })
}

fn Model.courses(self) -> List<Text> {
  @names().map(name => {
    ids = @posts[name].filter(id => @alive.has(id))
    whose = if @own_days.has(name) { "own" } else { "default" }
    "{name}\t{ids.size}\t{ids.count(id => @pinned.has(id))}\t{@days_of(name)}\t{whose}"
  })
}

fn Model.pins(self) -> List<Text> {
  @alive.keys().filter(id => @pinned.has(id)).sorted_by(id => @alive[id].turn).map(id => {
    xref = @alive[id].header("Xref").replace("classnews.invalid ", "")
    places = xref.words().filter(place => @posts[place.cut(':').0].has(id)).join(" ")
    "{id}\t{places}\t{@alive[id].header("Subject")}"
  })
}

fn as_block(lines: [Text]) -> List<Text> {
  lines.map(line => if line.starts_with(".") { ".{line}" } else { line }) + ["."]
}

// ## Taking each step in both

// If the model gives just a code, the words after it aren't compared.
fn check(student: Str, line: Str, answer: fn() -> List<Text> fails Refused) {
  expected = answer() catch refused { [refused.code] }
  var response = ask(student, line)
  if expected[0].size == 3 { response[0].truncate(3) }
  expect (line, response) == (line, expected)
}

// The post is refused if its ID has ever been used, or if it names a group that isn't there.
fn send_post(edit model: Model, student: Str, id: Str, named: [Text], turn: Int) {
  head: List<Text> = [
    "Path: home",
    "From: {student}@example.org",
    "Subject: Homework {turn}",
    "Date: 1 Jan 2020 19:00 +0100",
    "Newsgroups: {named.join(",")}",
    "Message-ID: {id}",
    "References: <before-{turn}@x>",
  ]
  body = List.filled_by(turn % 3 + 1, i => "{".".repeat(i)}Answer {turn}")
  is_valid = named.all(name => model.names().has(name)) and not model.used_ids.has(id)
  check(student, "POST", () => ["340"])
  sent = as_block(head + [""] + body).join("\r\n")
  check(student, sent, () => [if is_valid { "240" } else { "441" }])
  if not is_valid { return }

  model.used_ids.add(id)
  for name in named { model.posts[name].push(id) }
  places = named.map(name => "{name}:{model.posts[name].size}").join(" ")
  xref: Text = "Xref: classnews.invalid {places}"
  model.alive[id] = Posted { head: head + [xref], body, turn, day: model.today }
}

// Asks what's new in a group since the student's last visit, and notes the time for the next.
fn visit(edit model: Model, student: Str, group: Str, turn: Int) {
  wait(1s)  // DATE gives whole seconds, so this puts every earlier post before it.
  date = status(student, "DATE")
  (last_turn, since) = model.last_visit.get(student) else (-1, "20000101 000000")
  expected =
    model.posts[group].filter(id => model.alive.get(id) is some(it) and it.turn > last_turn)
  expect block(student, "NEWNEWS {group} {since}", "230").sorted() == expected.sorted()
  model.last_visit[student] = (turn, "{date[4..12]} {date[12..]}")
}

fn sweep(edit model: Model) {
  wait(61s)
  for id in model.due_ids() { model.alive.swap_remove(id) }
}

// Gives a command that may cost posts. None is due beforehand, since a sweep follows any that does.
fn try_command(edit model: Model, command: Str, says_yes: Bool, change: fn(edit Model) -> Text) {
  var changed = copy model
  usual_line = change(edit changed)
  lost = changed.due_ids().size
  posts = if lost == 1 { "1 post" } else { "{lost} posts" }
  printed = teach(if says_yes { "{command} --yes" } else { command })
  if lost > 0 and not says_yes {
    expect printed.starts_with("classnews: {posts} would expire")
    return
  }

  expect printed == if lost > 0 { "{usual_line}\n{posts} will expire" } else { usual_line }
  model = changed
  if lost > 0 { sweep(edit model) }
}

fn choose_what_is_kept(edit model: Model, edit rng: random.Rng, group: Str, number: Int) {
  days = rng.below(5) + 1
  says_yes = rng.below(3) == 0
  id: Text = copy model.posts[group].get(number - 1) else "<nobody@x>"
  match rng.below(6) {
    0 => try_command(edit model, "keep {days}", says_yes, changed => {
      changed.school_days = days
      "posts are kept for {days.with_noun("day")}"
    })
    1..=2 if model.deleted.has(group) => {
      expect teach("keep {days} --group {group}") == "classnews: there's no group named {group}"
    }
    1 => try_command(edit model, "keep {days} --group {group}", says_yes, changed => {
      changed.own_days[group] = days
      "posts in {group} are kept for {days.with_noun("day")}"
    })
    2 => try_command(edit model, "keep --default --group {group}", says_yes, changed => {
      changed.own_days.swap_remove(group)
      "posts in {group} are kept for {changed.school_days.with_noun("day")} (default)"
    })
    3..=4 => {
      expect (teach("pin {group}:{number}") == "pinned {id}") == model.alive.has(id)
      if model.alive.has(id) { model.pinned.add(id) }
    }
    else => if model.pins().first() is some(line) {
      oldest = copy line.cut('\t').0
      try_command(edit model, "unpin {oldest}", says_yes, changed => {
        changed.pinned.swap_remove(oldest)
        "unpinned {oldest}"
      })
    }
  }

  expect teach("courses") == model.courses().join("\n")
  expect teach("pins") == model.pins().join("\n")
}

fn delete_group(edit model: Model, group: Str, says_yes: Bool) {
  count = model.numbers(group).size
  if model.deleted.has(group) {
    expect teach("delete-group {group} --yes") == "classnews: there's no group named {group}"
  } else if count > 0 and not says_yes {
    expect teach("delete-group {group}").starts_with("classnews: {group} has {count} post")
  } else {
    try_command(edit model, "delete-group {group}", says_yes, changed => {
      changed.deleted.add(group)
      changed.own_days.swap_remove(group)
      for edit id in changed.posts[group] { id = skipped }
      elsewhere = groups.flat_map(name => copy changed.posts[name])
      changed.alive.retain((id, _) => elsewhere.has(id))
      "deleted {group}"
    })
  }
}

fn pick(edit rng: random.Rng, choices: [Text]) -> Text { choices[rng.below(choices.size)] }

fn take_a_step(edit model: Model, edit rng: random.Rng, turn: Int) {
  student = pick(edit rng, students)
  group = pick(edit rng, groups)
  number = rng.below(model.posts[group].size + 2)
  known_id: Text = copy model.posts[group].get(number - 1) else "<nobody@x>"
  high = number + rng.below(6) - 1
  arguments: List<Argument> = [
    :nothing,
    :id(known_id),
    :number(number),
    :range(number, max(high, 0)),
    :range(number, none),
  ]
  one = arguments[rng.below(3)]
  many = arguments[rng.below(5)]

  match rng.below(54) {
    0..=7 => {
      others = groups.filter(name => name != group and rng.below(2) == 0)
      send_post(edit model, student, "<{turn}@x>", [group] + others, turn)
    }
    8 => if known_id != skipped and model.posts[group].has(known_id) {
      send_post(edit model, student, known_id, [pick(edit rng, groups)], turn)
    }
    9 => send_post(edit model, student, "<{turn}@x>", [group, "greek"], turn)
    10..=13 => {
      name = if rng.below(2) == 0 { known_id } else { "{group}:{number}" }
      was_there = model.alive.swap_remove(known_id) is not none
      expect teach("remove {name}").starts_with("removed") == was_there
    }
    14..=16 => {
      name = if rng.below(4) == 0 { "greek" } else { group[..] }
      check(student, "GROUP {name}", () => [model.select(student, name)])
    }
    17..=22 => {
      command = pick(edit rng, ["NEXT", "LAST"])
      check(student, command, () => model.step(student, command))
    }
    23..=26 => {
      command = pick(edit rng, ["ARTICLE", "HEAD", "BODY", "STAT"])
      check(student, "{command} {one.written()}", () => model.fetch(student, command, one))
    }
    27..=28 => {
      command = pick(edit rng, ["OVER", "XOVER"])
      check(student, "{command} {many.written()}", () => model.overview(student, command, many))
    }
    29..=30 => {
      command = pick(edit rng, ["HDR", "XHDR"])
      line = "{command} Subject {many.written()}"
      check(student, line, () => model.subjects(student, command, many))
    }
    31..=32 => {
      line = pick(edit rng, ["LISTGROUP", "LISTGROUP {group}", "LISTGROUP {group} {number}-"])
      check(student, line, () => {
        name = if line == "LISTGROUP" { model.group_of(student) } else { group }
        listed = model.numbers(name).filter(each => each >= number or not line.ends_with("-"))
        [model.select(student, name)] + as_block(listed.map(each => "{each}"))
      })
    }
    33..=34 => {
      (line, code) = malformed[rng.below(malformed.size)]
      check(student, line, () => [code])
    }
    35..=36 => visit(edit model, student, group, turn)
    37 => {
      close(student)
      connect(student)
      model.forget_place(student)
    }
    38 => {
      move_clock(day)
      model.today += 1
      sweep(edit model)
    }
    39 => {
      count = rng.below(3) + 1
      expect teach("skip {count}") == "skipped ahead in {model.names().size.with_noun("group")}"
      for name in groups { model.posts[name].grow_by(count, skipped) }
    }
    40..=47 => choose_what_is_kept(edit model, edit rng, group, number)
    48 => delete_group(edit model, group, rng.below(3) > 0)
    49..=52 => if model.deleted.keys().first() is some(name) {
      expect teach("group {name} Course") == "added {name}"
      model.deleted.swap_remove(name)
    }
    else => {
      lose_power()
      connect("bo")
      for name in students { model.forget_place(name) }
    }
  }
}

test "the server agrees with a plain model" {
  var rng = random.new(each(0..8)), model = Model {}
  with_school(() => {
    for name in groups { _ = teach("group {name} Course") }
    _ = teach("keep {keep_days}")
    connect("bo")
    for turn in 0..420 {
      take_a_step(edit model, edit rng, turn)
      for student in students {
        check(student, "STAT", () => model.fetch(student, "STAT", :nothing))
      }

      active = model.names().map(name => "{name} {model.marks(name).1} {model.marks(name).0} y")
      expect block("ann", "LIST", "215") == active
    }

    expect block("ann", "NEWNEWS * 20000101 000000", "230").sorted() == model.alive.keys().sorted()
  })
}
