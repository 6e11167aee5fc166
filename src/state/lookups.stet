// Finding the articles that are there, among the rows that deleted groups have left over.
part of state

// ## What a deletion hides

// It's 0 if no group of this name has been deleted.
fn State.highest_deleted_number(self, group: Str) -> NumberCount {
  @deletions.get(group)?.last_number else 0
}

// The group has been deleted since this number was given out. The next two split a group's rows in
// the same way, and all other code asks one of the three. The store's rules and `has_number` check
// that code, so they work it out for themselves.
fn State.hides(self, group: Str, number: Int) -> Bool { number <= @highest_deleted_number(group) }

inline fn State.hidden_numbers(self, group: Str) -> store.Iter<(Text, Int), Text> {
  @numbers.all().under(group).through((group, @highest_deleted_number(group)))
}

inline fn State.visible_numbers(self, group: Str, above: Int = 0) -> store.Iter<(Text, Int), Text> {
  @numbers.all().under(group).after((group, max(above, @highest_deleted_number(group))))
}

pub fn State.still_has(self, place: Place) -> Bool { not @hides(place.group, place.number) }

// ## A group's numbers

pub fn State.count_in(self, group: Str) -> Int {
  claim every number: ArticleNumber {
    if @has_number(group, number) { result > 0 }
  }

  @numbers_between(group, 1, max_article_number).count()
}

// How many articles a group has, and its water marks.
pub data Extent { count: Int, low: Int, high: Int }

// An empty group's low mark is its next number, so that the mark never goes down (RFC 3977, 6.1.1).
pub fn State.extent(self, group: Str) -> Extent {
  used = @numbers_used(group)
  Extent {
    count: @count_in(group),
    low: @number_after(group, 0) else used + 1,
    high: @number_before(group, used + 1) else used,
  }
}

pub spec fn State.has_number(self, group: Str, number: Int) -> Bool {
  number > @highest_deleted_number(group) and @numbers.row((group, number)) is not none
}

// The lowest number above this one that has an article.
pub fn State.number_after(self, group: Str, number: Int) -> Int? {
  claim if result is some(next) { next > number and @has_number(group, next) }
  claim every other: Int {
    if other > number and @has_number(group, other) { result is some(next) and next <= other }
  }

  @visible_numbers(group, above: number).limit(1).keys().first().map(key => key.1)
}

// The highest number below this one that has an article.
pub fn State.number_before(self, group: Str, number: Int) -> Int? {
  claim if result is some(previous) { previous < number and @has_number(group, previous) }
  claim every other: Int {
    if other < number and @has_number(group, other) {
      result is some(previous) and previous >= other
    }
  }

  earlier = @visible_numbers(group).before((group, number))
  earlier.reversed().limit(1).keys().first().map(key => key.1)
}

// Both ends are included.
pub fn State.numbers_between(
  self,
  group: Str,
  low: Int,
  high: Int,
) -> store.Iter<(Text, Int), Text> {
  claim every name: Text, number: Int {
    (result.rows_left().get((name, number)) is not none)
      == (name == group and low <= number <= high and @has_number(group, number))
  }

  @visible_numbers(group, above: low - 1).through((group, high))
}

// ## Articles

// The article is in a group, its body is stored, and it has never been removed.
pub spec fn State.is_live(self, id: Str) -> Bool {
  @has_article(id) and @bodies.row(id) is not none and @removed.row(id) is none
}

// These two lend what's stored. A copy can take a megabyte, and once memory is full, a connection
// that asks for so much is ended.
pub inline fn State.read_article<R: Owned>(self, id: Str, visit: fn(Article) -> R) -> R {
  @articles.read(id, visit) else panic("an ID that was found in this State has an article")
}

pub inline fn State.read_body<E>(self, id: Str, visit: fn(List<u8>) fails E) fails E {
  @bodies.read(id, visit) else panic("an ID that was found in this State has a body")
}

pub fn State.places_of(self, article: Article) -> List<Place> {
  article.places.filter(place => @still_has(place))
}

// The article is stored, and is still in some group.
pub fn State.has_article(self, id: Str) -> Bool {
  // A post can be found by its ID exactly when it can by some number.
  claim if @is_valid() {
    result == any group: Text, number: Int {
      @has_number(group, number) and @numbers.row((group, number)) == some(id)
    }
  }

  @articles.read(id, article => article.places.any(place => @still_has(place))) == some(true)
}

// The message ID of the article that has this number in this group.
pub fn State.visible_id(self, group: Str, number: Int) -> Text? {
  claim result == if @has_number(group, number) { @numbers.row((group, number)) } else { none }

  if @hides(group, number) { none } else { @numbers.get((group, number)) }
}
