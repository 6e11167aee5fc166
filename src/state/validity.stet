// What sound data is, and what it means for a change to keep a post. Claims use these terms.
part of state

// The tables agree about which articles there are, and where. A new State is valid, and the rules
// prove that every change keeps it so.
pub spec fn State.is_valid(self) -> Bool {
  @bodies_match()
    and @places_have_numbers()
    and @numbers_have_places()
    and @removed_are_gone()
    and @pins_have_articles()
    and @deleted_were_used()
}

spec fn State.bodies_match(self) -> Bool {
  every id: Text { (@bodies.row(id) is none) == (@articles.row(id) is none) }
}

spec fn State.places_have_numbers(self) -> Bool {
  every id: Text {
    if @articles.row(id) is some(article) {
      every place in article.places {
        match @numbers.row((place.group, place.number)) {
          some(holder) => holder == id
          none => not @still_has(place)
        }
      }
    }
  }
}

spec fn State.numbers_have_places(self) -> Bool {
  every group: Text, number: Int {
    if @numbers.row((group, number)) is some(id) {
      1 <= number <= @numbers_used(group)
        and @articles.row(id) is some(article)
        and article.is_at(group, number)
    }
  }
}

spec fn State.removed_are_gone(self) -> Bool {
  every id: Text { @removed.row(id) is none or @articles.row(id) is none }
}

spec fn State.pins_have_articles(self) -> Bool {
  every id: Text { @pins.row(id) is none or @articles.row(id) is not none }
}

spec fn State.deleted_were_used(self) -> Bool {
  every name: Text { @highest_deleted_number(name) <= @numbers_used(name) }
}

pub proof fn new_state_is_valid() { claim State {}.is_valid() }

// Every article of the earlier State is here as it was, and will be kept for as long.
pub spec fn State.keeps_all_of(self, earlier: State) -> Bool {
  @keeps_settings_of(earlier) and every id: Text {
    if earlier.articles.row(id) is not none { @keeps(earlier, id) }
  }
}

// What a teacher has chosen to keep is as it was in the earlier State.
spec fn State.keeps_settings_of(self, earlier: State) -> Bool {
  @keep_days == earlier.keep_days
    and every name: Text { @own_days.row(name) == earlier.own_days.row(name) }
    and every name: Text { @groups.has(name) == earlier.groups.has(name) }
    and every id: Text { @pins.row(id) == earlier.pins.row(id) }
}

// The article is here as it was in the earlier State, with its body and all of its numbers.
spec fn State.keeps(self, earlier: State, id: Str) -> Bool {
  @articles.row(id) == earlier.articles.row(id)
    and @bodies.row(id) == earlier.bodies.row(id)
    and every group: Text, number: Int {
      if earlier.numbers.row((group, number)) == some(id) {
        @numbers.row((group, number)) == some(id)
          and @highest_deleted_number(group) == earlier.highest_deleted_number(group)
      }
    }
}
