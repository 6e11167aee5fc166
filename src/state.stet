// The stored data, and the rules that every change to it has to follow.
import server/saved_state
import server/store
import ./names {
  ArticleNumber, Days, Description, GroupName, MessageId, SkipCount, max_article_number,
}
import ./article_format { Header, Post, Rejection }

pub data Group {
  description: Description,
  created: Moment,
  // How many numbers have ever been given out or skipped. It can't be worked out from the group's
  // articles, since the latest may be gone.
  numbers_used: NumberCount = 0,
}

type NumberCount = Int where 0 <= it <= max_article_number

// What's remembered of a name since its group was last deleted.
data Deletion {
  // No article is still in a place with this number or a lower one.
  last_number: NumberCount,
  // What a new group of this name starts from. It's higher if numbers have been skipped since.
  numbers_used: NumberCount,
}

pub data Place { group: GroupName, number: ArticleNumber }

// All of an article but its body, which an overview doesn't need to read.
pub data Article {
  arrived: Moment,
  // Where it was filed, as its Xref says. `State.places_of` leaves out groups deleted since.
  places: List<Place>,
  headers: List<Header>,
  body_size: Size,
  body_lines: Size,
}

pub data ArticleIndexes { arrived: store.Index<Moment> }

pub ArticleIndexes is store.Indexes<Text, Article> {
  fn add_keys(edit self, _id: Text, article: Article) { @arrived.add(article.arrived) }
}

pub type State {
  // The school's days, which a group follows unless it has its own.
  pub keep_days: Days = 180,
  pub readonly own_days: store.Table<Text, Days> = store.Table(),
  // The server's own time, as of when it last read the clock. It's none until it first has.
  pub readonly time: Moment? = none,
  // How often a teacher has set that time, which is how the rules know that one just did.
  times_trusted: Int = 0,
  // The log has said that the clock and that time differ, and they haven't agreed since.
  pub is_drift_logged: Bool = false,
  pub readonly groups: store.Table<Text, Group> = store.Table(),
  // A row stays when its name is used again. The next four tables may have rows left over from a
  // deleted group, so ask `id_in`, `has_article` or `still_has` whether something is there.
  deletions: store.Table<Text, Deletion> = store.Table(),
  // The message ID of the article that has each number in each group.
  pub readonly numbers: store.Table<(Text, Int), Text> = store.Table(),
  pub readonly articles: store.Table<Text, Article, store.InMemory, ArticleIndexes> = store.Table(),
  bodies: store.Table<Text, List<u8>> = store.Table(),
  // The articles that never expire, by message ID.
  pub readonly pins: store.Table<Text, ()> = store.Table(),
  // When each article that's gone was removed. A newsreader that never heard its post accepted
  // will send it again, and that mustn't bring it back.
  removed: store.Table<Text, Moment> = store.Table(),
}

pub State is store.Tables

pub const database = saved_state.Database<State>.new()

pub State is saved_state.Stored {
  // This runs after every change, and nothing is saved if a rule is broken.
  fn rules(before: State, after: State, edit tx: saved_state.Tx) {
    time_is_steady = match (before.time, after.time) {
      (some(earlier), some(later)) => earlier <= later <= earlier + 24h * 14
      (some(_), none) => false
      (none, _) => true
    }

    was_trusted = after.times_trusted != before.times_trusted
    kept_time =
      tx.keeps_rule("only a teacher makes the time go back or leap", time_is_steady or was_trusted)
    proved require kept_time

    time_is_real = after.time == before.time or (after.time is some(time) and time <= tx.now)
    kept_real = tx.keeps_rule("the server's time never moves past the clock", time_is_real)
    proved require kept_real

    arrivals_are_new = after.articles.all_changes(before.articles, (_, _, article) => {
      not (article is some(added) and before.has_passed(added.arrived))
    })
      and after.groups.all_changes(before.groups, (_, earlier, later) => {
        not (earlier is none and later is some(added) and before.has_passed(added.created))
      })

    kept_arrivals = tx.keeps_rule("nothing arrives before the server's time", arrivals_are_new)
    proved require kept_arrivals

    counts_only_rise = after.groups.all_changes(before.groups, (name, _, _) => {
      after.numbers_used(name) >= before.numbers_used(name)
    })
      and after.deletions.all_changes(before.deletions, (name, _, _) => {
        after.numbers_used(name) >= before.numbers_used(name)
      })

    kept_counts = tx.keeps_rule("a group never forgets a number that it has used", counts_only_rise)
    proved require kept_counts

    deletions_are_whole = after.deletions.all_changes(before.deletions, (name, _, _) => {
      after.last_deleted(name) == before.last_deleted(name) or after.has_deleted(before, name)
    })
      and after.groups.all_changes(before.groups, (name, _, group) => {
        group is not none or after.has_deleted(before, name)
      })

    kept_deletions = tx.keeps_rule("a group is deleted whole", deletions_are_whole)
    proved require kept_deletions

    numbers_are_fresh = after.numbers.all_changes(before.numbers, (key, _, id) => {
      (group, number) = key
      id is none or before.numbers_used(group) < number <= after.numbers_used(group)
    })

    kept_numbers =
      tx.keeps_rule("an article only gets a number that was never used", numbers_are_fresh)
    proved require kept_numbers

    removals_are_final = after.articles.all_changes(before.articles, (id, _, article) => {
      if article is none { after.removed.has(id) } else { not after.removed.has(id) }
    }) and after.removed.all_old_rows(before.removed, _ => false)

    kept_removals = tx.keeps_rule("a removed article never comes back", removals_are_final)
    proved require kept_removals

    articles_are_fixed = after.articles.all_changes(before.articles, (_, earlier, later) => {
      earlier is none or later is none
    })
      and after.bodies.all_changes(before.bodies, (_, earlier, later) => {
        earlier is none or later is none
      })

    kept_articles = tx.keeps_rule("a stored article is never edited", articles_are_fixed)
    proved require kept_articles

    articles_are_whole = after.articles.all_changes(before.articles, (id, earlier, later) => {
      match (earlier, later) {
        (_, some(added)) =>
          after.bodies.has(id) and added.places.all(place => after.id_at(place) == some(id))
        (some(gone), none) =>
          not after.bodies.has(id) and gone.places.all(place => after.id_at(place) is none)
        (none, none) => true
      }
    })

    kept_whole = tx.keeps_rule("an article comes and goes whole", articles_are_whole)
    proved require kept_whole

    bodies_follow = after.bodies.all_changes(before.bodies, (id, _, body) => {
      (body is not none) == after.articles.has(id)
    })

    kept_bodies = tx.keeps_rule("a body only comes or goes with its article", bodies_follow)
    proved require kept_bodies

    pins_follow = after.pins.all_changes(before.pins, (id, _, pin) => {
      pin is none or after.articles.has(id)
    })
      and after.articles.all_changes(before.articles, (id, _, article) => {
        article is not none or not after.pins.has(id)
      })

    kept_pins = tx.keeps_rule("only a stored article has a pin", pins_follow)
    proved require kept_pins

    numbers_follow = after.numbers.all_changes(before.numbers, (key, earlier, later) => {
      (group, number) = key
      match (earlier, later) {
        (none, some(id)) =>
          after.articles.read(id, article => article.is_at(group, number)) == some(true)
        (some(id), none) => not after.articles.has(id)
          or (number <= after.last_deleted(group) and after.has_article(id))
        else => false
      }
    })

    // Its proof needs to know that the numbers which a removal takes are that article's own.
    tx.guard_rule("a number only comes or goes with its article or group", numbers_follow)
    if not tx.skips_proof {
      proved require if before.is_valid() { numbers_follow }
      proved require if before.is_valid() { after.is_valid() }
    }
  }
}

// The tables agree about which articles there are, and where. A new State is valid, and the rules
// prove that every change keeps it so.
pub spec fn State.is_valid(self) -> Bool {
  @bodies_match()
    and @places_have_numbers()
    and @numbers_have_places()
    and @removed_are_gone()
    and @pins_have_articles()
    and @deleted_were_used()
}

spec fn State.bodies_match(self) -> Bool {
  every id: Text { (@bodies.row(id) is none) == (@articles.row(id) is none) }
}

spec fn State.places_have_numbers(self) -> Bool {
  every id: Text {
    if @articles.row(id) is some(article) {
      every place in article.places {
        match @numbers.row((place.group, place.number)) {
          some(holder) => holder == id
          none => not @still_has(place)
        }
      }
    }
  }
}

spec fn State.numbers_have_places(self) -> Bool {
  every group: Text, number: Int {
    if @numbers.row((group, number)) is some(id) {
      1 <= number <= @numbers_used(group)
        and @articles.row(id) is some(article)
        and article.is_at(group, number)
    }
  }
}

spec fn State.removed_are_gone(self) -> Bool {
  every id: Text { @removed.row(id) is none or @articles.row(id) is none }
}

spec fn State.pins_have_articles(self) -> Bool {
  every id: Text { @pins.row(id) is none or @articles.row(id) is not none }
}

spec fn State.deleted_were_used(self) -> Bool {
  every name: Text { @last_deleted(name) <= @numbers_used(name) }
}

pub proof fn new_state_is_valid() { claim State {}.is_valid() }

// ## The server's time

// A clock that's further ahead than this is taken to be wrong.
const max_jump = 24h * 14

// The server's time when the clock shows this. It stands still unless it can follow the clock.
pub fn State.time_at(self, clock: Moment) -> Moment {
  time = @time else return clock
  if time <= clock <= time + max_jump { clock } else { time }
}

// Brings the server's time up to date, and returns it.
pub fn State.follow_clock(edit self, clock: Moment) -> Moment {
  now = @time_at(clock)
  @time = now
  now
}

// A teacher vouches for the clock, however far it is from the server's time.
pub fn State.trust_clock(edit self, clock: Moment) {
  claim @time == some(clock) and @keeps_all_of(old self)

  @time = clock
  @times_trusted += 1
}

// The time to give a new post or group. Either the server's time or the clock may be behind, and
// with the later of them a post can't expire early.
fn State.stamp(edit self, clock: Moment) -> Moment { max(@follow_clock(clock), clock) }

fn State.has_passed(self, moment: Moment) -> Bool { @time is some(time) and moment < time }

// ## Groups

// Adds a group and returns true, or changes only the description of one that's already there.
pub fn State.set_group(
  edit self,
  name: GroupName,
  description: Description,
  clock: Moment,
) -> Bool {
  if @groups.update(name, group => { group.description = description }) { return false }
  created = @stamp(clock)
  @groups.insert(name, Group { description, created, numbers_used: @numbers_used(name) })
  true
}

// Newsreaders remember numbers by a group's name, so the count outlasts the group.
fn State.numbers_used(self, group: Str) -> NumberCount {
  @groups.get(group)?.numbers_used else @deletions.get(group)?.numbers_used else 0
}

fn State.last_deleted(self, group: Str) -> NumberCount { @deletions.get(group)?.last_number else 0 }

// The place's group hasn't been deleted since its number was given out.
pub fn State.still_has(self, place: Place) -> Bool { place.number > @last_deleted(place.group) }

// Raises every group's next number. Returns false if that would leave any group without one.
pub fn State.skip(edit self, count: SkipCount) -> Bool {
  claim result == every name: Text {
    if (old @groups).row(name) is some(group) { group.numbers_used + count < max_article_number }
  }

  claim if not result { identical(self, old self) }
  claim identical(self, State { ..old self, groups: @groups, deletions: @deletions })
  claim every name: Text { @last_deleted(name) == (old self).last_deleted(name) }
  claim every name: Text { @numbers_used(name) >= (old self).numbers_used(name) }
  claim every name: Text {
    if result and (old @groups).row(name) is some(group) {
      @numbers_used(name) == group.numbers_used + count
    }
  }

  names = @groups.all().keys()
  if names.any(name => @numbers_used(name) + count >= max_article_number) { return false }
  for name in names {
    _ = @groups.update(name, group => { group.numbers_used += count })
  }

  @skip_deleted_names(count)
  true
}

// A name that's deleted in a backup may have been used again since. A teacher can't see it, so it
// runs out of numbers rather than stop the skip.
fn State.skip_deleted_names(edit self, count: SkipCount) {
  claim identical(self, State { ..old self, deletions: @deletions })
  claim every name: Text {
    @last_deleted(name) == (old self).last_deleted(name)
      and @numbers_used(name) >= (old self).numbers_used(name)
  }

  for name in @deletions.all().keys() {
    if @groups.has(name) { continue }
    _ = @deletions.update(name, deletion => {
      deletion.numbers_used = min(deletion.numbers_used + count, max_article_number)
    })
  }
}

pub fn State.count_in(self, group: Str) -> Int {
  claim every number: ArticleNumber {
    if @has_number(group, number) { result > 0 }
  }

  @numbers_between(group, 1, max_article_number).count()
}

// How many articles a group has, and its water marks.
pub data Extent { count: Int, low: Int, high: Int }

// An empty group's low mark is its next number, so that the mark never goes down (RFC 3977, 6.1.1).
pub fn State.extent(self, group: Str) -> Extent {
  used = @numbers_used(group)
  Extent {
    count: @count_in(group),
    low: @number_after(group, 0) else used + 1,
    high: @number_before(group, used + 1) else used,
  }
}

pub spec fn State.has_number(self, group: Str, number: Int) -> Bool {
  number > @last_deleted(group) and @numbers.row((group, number)) is not none
}

// The lowest number above this one that has an article.
pub fn State.number_after(self, group: Str, number: Int) -> Int? {
  claim if result is some(next) { next > number and @has_number(group, next) }
  claim every other: Int {
    if other > number and @has_number(group, other) { result is some(next) and next <= other }
  }

  start = max(number, @last_deleted(group))
  @numbers.all().under(group).after((group, start)).limit(1).keys().first().map(key => key.1)
}

// The highest number below this one that has an article.
pub fn State.number_before(self, group: Str, number: Int) -> Int? {
  claim if result is some(previous) { previous < number and @has_number(group, previous) }
  claim every other: Int {
    if other < number and @has_number(group, other) {
      result is some(previous) and previous >= other
    }
  }

  earlier = @numbers.all().under(group).after((group, @last_deleted(group))).before((group, number))
  earlier.reversed().limit(1).keys().first().map(key => key.1)
}

// Both ends are included.
pub fn State.numbers_between(
  self,
  group: Str,
  low: Int,
  high: Int,
) -> store.Iter<(Text, Int), Text> {
  claim every name: Text, number: Int {
    (result.rows_left().get((name, number)) is not none)
      == (name == group and low <= number <= high and @has_number(group, number))
  }

  start = max(low, @last_deleted(group) + 1)
  @numbers.all().under(group).from((group, start)).through((group, high))
}

// ## Articles

// The article is in a group, its body is stored, and it has never been removed.
pub spec fn State.is_live(self, id: Str) -> Bool {
  @has_article(id) and @bodies.row(id) is not none and @removed.row(id) is none
}

// These two lend what's stored. A copy can take a megabyte, and once memory is full, a connection
// that asks for so much is ended.
pub inline fn State.read_article<R: Owned>(self, id: Str, visit: fn(Article) -> R) -> R {
  @articles.read(id, visit) else panic("an ID that was found in this State has an article")
}

pub inline fn State.read_body<E>(self, id: Str, visit: fn(List<u8>) fails E) fails E {
  @bodies.read(id, visit) else panic("an ID that was found in this State has a body")
}

fn State.id_at(self, place: Place) -> Text? { @numbers.get((place.group, place.number)) }

pub fn State.places_of(self, article: Article) -> List<Place> {
  article.places.filter(place => @still_has(place))
}

// The article is stored, and is still in some group.
pub fn State.has_article(self, id: Str) -> Bool {
  // A post can be found by its ID exactly when it can by some number.
  claim if @is_valid() {
    result == any group: Text, number: Int {
      @has_number(group, number) and @numbers.row((group, number)) == some(id)
    }
  }

  @articles.read(id, article => article.places.any(place => @still_has(place))) == some(true)
}

// The message ID of the article that has this number in this group.
pub fn State.id_in(self, group: Str, number: Int) -> Text? {
  claim result == if @has_number(group, number) { @numbers.row((group, number)) } else { none }

  if number > @last_deleted(group) { @numbers.get((group, number)) } else { none }
}

fn Article.is_at(self, group: Str, number: Int) -> Bool {
  @places.any(place => place.group == group and place.number == number)
}

// The lines of the headers, each ending with CRLF.
pub fn Article.head(self) -> List<u8> {
  @headers.flat_map(header => concat([header.name, ": ", header.content, "\r\n"]))
}

// The number of bytes in the headers, the blank line and the body.
pub fn Article.size(self) -> Int { @head().size + 2 + @body_size }

// ## Posting

// Gives the post the next number in each of its groups. If this fails, discard the State.
pub fn State.add(edit self, take post: Post, clock: Moment) fails Rejection {
  claim succeeds == (old self).has_room_for(old post)
  claim if succeeds and (old self).is_valid() { @is_valid() }

  // It's stored as it was written, with one more header at the end.
  claim if succeeds {
    @bodies.row(old post.id) == some(old post.body)
      and @articles.row(old post.id) is some(article)
      and article.arrived == max((old @time) else clock, clock)
      and article.headers == old post.headers + [xref_header(article.places)]
  }

  // It gets the next number in each group that it names, and no other number changes.
  claim every group: GroupName, number: Int {
    if succeeds {
      @numbers.row((group, number))
        == if (old post).groups.has(group) and number == (old self).numbers_used(group) + 1 {
          some(old post.id)
        } else {
          (old @numbers).row((group, number))
        }
    }
  }

  // It can be read in each of them, even if the name was once deleted.
  claim every group: GroupName {
    if succeeds and (old self).is_valid() and (old post).groups.has(group) {
      @has_number(group, (old self).numbers_used(group) + 1)
    }
  }

  // It costs nobody else their post.
  claim if succeeds { @keeps_all_of(old self) }

  if @articles.has(post.id) or @removed.has(post.id) { fail Rejection.duplicate }

  var places = List<Place>()
  for group in post.groups {
    invariant every name: GroupName { @groups.has(name) == (old @groups).has(name) }
    invariant every name: GroupName {
      if post.groups.has(name) and not _rest.has(name) {
        @numbers_used(name) == (old self).numbers_used(name) + 1 and @groups.has(name)
      } else {
        @numbers_used(name) == (old self).numbers_used(name)
      }
    }

    invariant every name: GroupName, number: Int {
      @numbers.row((name, number))
        == if post.groups.has(name)
            and not _rest.has(name)
            and number == (old self).numbers_used(name) + 1 {
              some(post.id)
            } else {
              (old @numbers).row((name, number))
            }
    }

    invariant every place in places { @numbers.row((place.group, place.number)) == some(post.id) }
    invariant every name: Text, number: Int {
      @numbers.row((name, number)) == (old @numbers).row((name, number))
        or ((old @numbers).row((name, number)) is none
          and @numbers.row((name, number)) == some(post.id)
          and places.any(place => place.group == name and place.number == number))
    }

    invariant every name: Text { @numbers_used(name) >= (old self).numbers_used(name) }
    invariant every name: Text, number: Int {
      @numbers.row((name, number)) == (old @numbers).row((name, number))
        or (old self).numbers_used(name) < number <= @numbers_used(name)
    }

    places.push(Place { group, number: @give_number(group, post.id) })
  }

  arrived = @stamp(clock)
  @articles.insert(post.id, Article {
    arrived,
    places,
    headers: post.headers + [xref_header(places)],
    body_size: post.body.size,
    body_lines: post.body.count(c => c == '\n'),
  })

  @bodies.insert(post.id, post.body)
}

// The post's ID is new, and each of its groups exists and has a number left.
spec fn State.has_room_for(self, post: Post) -> Bool {
  is_new = @articles.row(post.id) is none and @removed.row(post.id) is none
  is_new and every name in post.groups {
    @groups.row(name) is some(group) and group.numbers_used < max_article_number
  }
}

// Every article of the earlier State is here as it was, and will be kept for as long.
pub spec fn State.keeps_all_of(self, earlier: State) -> Bool {
  @keeps_settings_of(earlier) and every id: Text {
    if earlier.articles.row(id) is not none { @keeps(earlier, id) }
  }
}

// What a teacher has chosen to keep is as it was in the earlier State.
spec fn State.keeps_settings_of(self, earlier: State) -> Bool {
  @keep_days == earlier.keep_days
    and every name: Text { @own_days.row(name) == earlier.own_days.row(name) }
    and every name: Text { @groups.has(name) == earlier.groups.has(name) }
    and every id: Text { @pins.row(id) == earlier.pins.row(id) }
}

// The article is here as it was in the earlier State, with its body and all of its numbers.
spec fn State.keeps(self, earlier: State, id: Str) -> Bool {
  @articles.row(id) == earlier.articles.row(id)
    and @bodies.row(id) == earlier.bodies.row(id)
    and every group: Text, number: Int {
      if earlier.numbers.row((group, number)) == some(id) {
        @numbers.row((group, number)) == some(id)
          and @last_deleted(group) == earlier.last_deleted(group)
      }
    }
}

fn State.give_number(edit self, name: GroupName, id: MessageId) -> ArticleNumber fails Rejection {
  group = @groups.get(name) else fail Rejection.unknown_group
  number = ArticleNumber.of(group.numbers_used + 1) else fail Rejection.out_of_numbers
  @groups.put(name, Group { ..group, numbers_used: number })
  @numbers.insert((name, number), id)
  number
}

// With this, a newsreader marks a cross-posted article as read in all of its groups.
fn xref_header(places: [Place]) -> Header {
  Header { name: "Xref", content: "{article_format.server_name} {format_places(places)}".bytes }
}

pub fn format_places(places: [Place]) -> Text {
  places.map(place => "{place.group}:{place.number}").join(" ")
}

// ## Removing

// Takes an article out of all its groups, with any pin. Returns false if there's no such article.
pub fn State.remove(edit self, id: Str, now: Moment) -> Bool {
  claim result == ((old @articles).row(id) is not none)
  claim @articles.row(id) is none
  claim @articles.differs_only_at(old @articles, id) and @pins.differs_only_at(old @pins, id)
  claim if (old self).is_valid() { @is_valid() }
  claim if result and (old self).is_valid() { @is_gone(id) }

  // No other article is touched.
  claim every other: Text {
    if other != id and (old self).is_valid() { @keeps(old self, other) }
  }

  article = @articles.get(id) else return false
  for done, place in article.places {
    invariant every group: Text, number: Int {
      @numbers.row((group, number))
        == if article.places[..done].any(each => each.group == group and each.number == number) {
          none
        } else {
          (old @numbers).row((group, number))
        }
    }

    @numbers.remove((place.group, place.number))
  }

  @articles.remove(id)
  @bodies.remove(id)
  @pins.remove(id)
  @removed.insert(id, now)
  true
}

// A change takes memory for each row that it removes, and a post can have thousands. So one that
// removes many posts stops at the post that brings it to this many.
const max_batch_rows = 1_000

// How many rows `remove` would edit: the article's numbers, and four more.
pub fn State.count_rows_of(self, id: Str) -> Int {
  @articles.read(id, article => article.places.size + 4) else 0
}

// The most rows that one change can edit, as it goes through these articles.
pub fn State.most_rows_of(self, ids: [Text]) -> Int {
  counts = ids.map(id => @count_rows_of(id))
  min(counts.sum(), max_batch_rows + (counts.max() else 0))
}

// How many of these articles, from the first on, can be removed in one change.
pub fn State.count_batch(self, ids: [Text]) -> Size {
  claim min(1, ids.size) <= result <= ids.size

  var rows = 0
  for count, id in ids {
    if rows >= max_batch_rows { return count }
    rows += @count_rows_of(id)
  }

  ids.size
}

// Nothing is left of the article but its ID, which can't be used again.
spec fn State.is_gone(self, id: Str) -> Bool {
  @articles.row(id) is none
    and @bodies.row(id) is none
    and @pins.row(id) is none
    and @removed.row(id) is not none
    and every group: Text, number: Int { @numbers.row((group, number)) != some(id) }
}

// No change takes an ID off the list of those removed, so this covers all later States too.
pub proof fn what_was_removed_stays_gone(state: State, id: Text) {
  require state.is_valid(), state.removed.row(id) is not none

  claim state.is_gone(id)
}

// ## Deleting a group

// Returns false if there's no such group. A large group's rows wouldn't fit in one change, so this
// only saves the mark that hides them from every command. They're then *left over*, until
// `clear_leftovers` takes them.
pub fn State.delete_group(edit self, name: GroupName) -> Bool {
  claim result == (old @groups).has(name)
  claim if result { @has_deleted(old self, name) } else { identical(self, old self) }
  claim if (old self).is_valid() { @is_valid() }

  // Its numbers all go, and no other group's do.
  claim every group: Text, number: Int {
    if result and (old self).is_valid() {
      @has_number(group, number) == (group != name and (old self).has_number(group, number))
    }
  }

  // A post stays exactly if it's also in another group.
  claim every id: Text {
    if result and (old self).is_valid() and (old @articles).row(id) is some(article) {
      @has_article(id)
        == any place in article.places { place.group != name and (old self).still_has(place) }
    }
  }

  // No text or pin changes, and no other group.
  claim identical(self, State {
    ..old self,
    groups: @groups,
    own_days: @own_days,
    deletions: @deletions,
  })

  claim @groups.differs_only_at(old @groups, name)
    and @own_days.differs_only_at(old @own_days, name)

  numbers_used = @groups.get(name)?.numbers_used else return false
  @groups.remove(name)
  @own_days.remove(name)
  @deletions.put(name, Deletion { last_number: numbers_used, numbers_used })
  true
}

// The group has gone, with its days and every number that it had in the earlier State.
fn State.has_deleted(self, earlier: State, name: Str) -> Bool {
  not @groups.has(name)
    and not @own_days.has(name)
    and @last_deleted(name) == earlier.numbers_used(name)
}

// Returns some of the numbers that are left over, if any are.
pub fn State.find_leftovers(self, limit: Size) -> List<(Text, Int)> {
  for row in @deletions.all() {
    name = row.key()
    found = @numbers.all().under(name).through((name, @last_deleted(name))).limit(limit).keys()
    if not found.is_empty() { return found }
  }

  []
}

// Removes those of these numbers that are left over, with each article that's in no group. It
// leaves those that don't fit in one change.
pub fn State.clear_leftovers(edit self, found: [(Text, Int)], now: Moment) {
  // It takes nothing that a command could show.
  claim if (old self).is_valid() { @is_valid() and @shows_all_of(old self) }

  var rows = 0
  for (group, number) in found {
    invariant if (old self).is_valid() { @is_valid() and @shows_all_of(old self) }
    invariant every other: Text {
      @articles.row(other) is none or identical(@articles.row(other), (old @articles).row(other))
    }

    if rows >= max_batch_rows { break }
    if number > @last_deleted(group) { continue }
    id = @numbers.get((group, number)) else continue
    if @has_article(id) {
      rows += 1
      @numbers.remove((group, number))
    } else {
      rows += @count_rows_of(id)
      _ = @remove(id, now)
    }
  }
}

// Every post that was in a group in the earlier State still is, with its text and any pin.
spec fn State.shows_all_of(self, earlier: State) -> Bool {
  (every group: Text, number: Int {
    if earlier.has_number(group, number) {
      @has_number(group, number)
        and @numbers.row((group, number)) == earlier.numbers.row((group, number))
    }
  })
    and every id: Text {
      if earlier.has_article(id) {
        @articles.row(id) == earlier.articles.row(id)
          and @bodies.row(id) == earlier.bodies.row(id)
          and @pins.row(id) == earlier.pins.row(id)
      }
    }
}

// ## Expiry

pub fn State.days_in(self, group: Str) -> Days {
  claim result == (@own_days.row(group) else @keep_days)

  @own_days.get(group) else @keep_days
}

// With none, the group follows the school's days.
pub fn State.set_own_days(edit self, group: GroupName, days: Days?) {
  claim @own_days.row(group) == days and @own_days.differs_only_at(old @own_days, group)
  claim identical(self, State { ..old self, own_days: @own_days })

  if days is some(own) { @own_days.put(group, own) } else { @own_days.remove(group) }
}

// Returns false if there's no such article.
pub fn State.set_pinned(edit self, id: Str, is_pinned: Bool) -> Bool {
  claim result == (@articles.row(id) is not none)
  claim if result { (@pins.row(id) is not none) == is_pinned }
  claim @pins.differs_only_at(old @pins, id) and identical(self, State { ..old self, pins: @pins })

  if not @articles.has(id) { return false }
  if @pins.has(id) == is_pinned { return true }  // This saves nothing, so it works on a full disk.
  if is_pinned { @pins.put(id, ()) } else { @pins.remove(id) }
  true
}

fn State.shortest_days(self) -> Days {
  claim every group: Text { result <= @days_in(group) }

  min(@keep_days, @own_days.all().values().min() else @keep_days)
}

// The article is stored, isn't pinned, and has been kept for the days of each group that it's still
// in.
pub spec fn State.is_due(self, id: Str, now: Moment) -> Bool {
  @articles.row(id) is some(article)
    and @pins.row(id) is none
    and (any place in article.places { @still_has(place) })
    and every place in article.places {
      if @still_has(place) {
        now - article.arrived >= 24h * (@own_days.row(place.group) else @keep_days)
      }
    }
}

pub fn State.may_expire(self, id: Str, now: Moment) -> Bool {
  claim result == @is_due(id, now)

  not @pins.has(id)
    and @articles.read(id, article => {
      article.places.all(place => {
        now - article.arrived >= 24h * @days_in(place.group) or not @still_has(place)
      }) and article.places.any(place => @still_has(place))
    }) == some(true)
}

// The articles that are old enough that they could be due, oldest first.
pub fn State.old_articles(
  self,
  now: Moment,
) -> store.Iter<Text, Article, store.InMemory, store.ByIndex<Moment>> {
  claim every id: Text {
    if @is_due(id, now) { result.rows_left().get(id) is not none }
  }

  @articles.all_by(it => it.arrived).through(now - 24h * @shortest_days())
}

// The article is due, and wasn't in the earlier State when the clock showed the same.
pub spec fn State.is_newly_due(self, earlier: State, id: Str, clock: Moment) -> Bool {
  @is_due(id, @time_at(clock)) and not earlier.is_due(id, earlier.time_at(clock))
}

pub fn State.has_made_due(self, earlier: State, id: Str, clock: Moment) -> Bool {
  claim result == @is_newly_due(earlier, id, clock)

  @may_expire(id, @time_at(clock)) and not earlier.may_expire(id, earlier.time_at(clock))
}

pub fn State.count_made_due(self, earlier: State, clock: Moment) -> Int {
  claim result >= 0
  claim (result > 0) == any id: Text { @is_newly_due(earlier, id, clock) }

  var count = 0
  for row in @old_articles(@time_at(clock)) {
    invariant if count > 0 {
      any id: Text { @is_newly_due(earlier, id, clock) }
    }

    invariant every id: Text {
      if @is_newly_due(earlier, id, clock) { count > 0 or _rest.rows_left().get(id) is not none }
    }

    if @has_made_due(earlier, row.key(), clock) { count += 1 }
  }

  count
}

// Removes those of these articles that are due. A teacher may have saved some since they were
// found.
pub fn State.expire(edit self, clock: Moment, found: [Text]) {
  claim @time == some((old self).time_at(clock))
  claim @keeps_settings_of(old self)

  // Nothing expires while it's pinned.
  claim every id: Text {
    if (old @pins).row(id) is not none { @articles.row(id) == (old @articles).row(id) }
  }

  // Nothing expires before the days of any of its groups are up by the server's time.
  claim every id: Text {
    if (old @articles).row(id) is some(article)
        and @time is some(time)
        and any place in article.places {
          @still_has(place) and time - article.arrived < 24h * @days_in(place.group)
        } {
      @articles.row(id) is not none
    }
  }

  // What isn't due keeps its body and its numbers too.
  claim every id: Text {
    if (old self).is_valid()
        and (old @articles).row(id) is not none
        and not (old self).is_due(id, (old self).time_at(clock)) {
      @keeps(old self, id)
    }
  }

  // It takes all of them that are due.
  claim every id in found {
    if (old self).is_due(id, (old self).time_at(clock)) { @articles.row(id) is none }
  }

  now = @follow_clock(clock)
  ids = found.filter(id => @may_expire(id, now))
  for done, id in ids {
    invariant every i in 0..done { @articles.row(ids[i]) is none }
    invariant every other: Text {
      if (old self).is_valid() and not ids.has(other) { @keeps(old self, other) }
    }

    invariant if (old self).is_valid() { @is_valid() }
    invariant every other: Text {
      @articles.row(other) is none or identical(@articles.row(other), (old @articles).row(other))
    }

    invariant every group: Text, number: Int {
      @numbers.row((group, number)) is none
        or @numbers.row((group, number)) == (old @numbers).row((group, number))
    }

    invariant every other: Text {
      if (old @articles).row(other) is some(article) and @articles.row(other) is none {
        @bodies.row(other) is none and every place in article.places { @id_at(place) is none }
      }
    }

    _ = @remove(id, now)
  }
}
