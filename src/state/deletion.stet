// Deleting a group, and clearing what it leaves.
part of state

// Returns false if there's no such group. A large group's rows wouldn't fit in one change, so this
// only saves the mark that hides them from every command. They're then *left over*, until
// `clear_leftovers` takes them.
pub fn State.delete_group(edit self, name: GroupName) -> Bool {
  claim result == (old @groups).has(name)
  claim if result { @has_deleted(old self, name) } else { identical(self, old self) }
  claim if (old self).is_valid() { @is_valid() }

  // Its numbers all go, and no other group's do.
  claim every group: Text, number: Int {
    if result and (old self).is_valid() {
      @has_number(group, number) == (group != name and (old self).has_number(group, number))
    }
  }

  // A post stays exactly if it's also in another group.
  claim every id: Text {
    if result and (old self).is_valid() and (old @articles).row(id) is some(article) {
      @has_article(id)
        == any place in article.places { place.group != name and (old self).still_has(place) }
    }
  }

  // No text or pin changes, and no other group.
  claim identical(self, State {
    ..old self,
    groups: @groups,
    own_days: @own_days,
    deletions: @deletions,
  })

  claim @groups.differs_only_at(old @groups, name)
    and @own_days.differs_only_at(old @own_days, name)

  numbers_used = @groups.get(name)?.numbers_used else return false
  @groups.remove(name)
  @own_days.remove(name)
  @deletions.put(name, Deletion { last_number: numbers_used, numbers_used })
  true
}

// Returns some of the numbers that are left over, if any are.
pub fn State.find_leftovers(self, limit: Size) -> List<(Text, Int)> {
  for row in @deletions.all() {
    found = @hidden_numbers(row.key()).limit(limit).keys()
    if not found.is_empty() { return found }
  }

  []
}

// A post that's still in another group only loses its number, and one that's in none goes whole.
pub type Leftover = number(Text, Int) | article(Text)

// Removes those of these that are still as they were found. So if a post's last group has been
// deleted since, its number waits for a batch that has counted all of the post's rows.
pub fn State.clear_leftovers(edit self, found: [Leftover], now: Moment) {
  // It takes nothing that a command could show.
  claim if (old self).is_valid() { @is_valid() and @shows_all_of(old self) }

  for leftover in found {
    invariant if (old self).is_valid() { @is_valid() and @shows_all_of(old self) }
    invariant every other: Text {
      @articles.row(other) is none or identical(@articles.row(other), (old @articles).row(other))
    }

    match leftover {
      :number(group, number) => {
        id = @numbers.get((group, number)) else continue
        if @hides(group, number) and @has_article(id) { @numbers.remove((group, number)) }
      }
      :article(id) => if not @has_article(id) { _ = @remove(id, now) }
    }
  }
}

// Every post that was in a group in the earlier State still is, with its text and any pin.
spec fn State.shows_all_of(self, earlier: State) -> Bool {
  (every group: Text, number: Int {
    if earlier.has_number(group, number) {
      @has_number(group, number)
        and @numbers.row((group, number)) == earlier.numbers.row((group, number))
    }
  })
    and every id: Text {
      if earlier.has_article(id) {
        @articles.row(id) == earlier.articles.row(id)
          and @bodies.row(id) == earlier.bodies.row(id)
          and @pins.row(id) == earlier.pins.row(id)
      }
    }
}
