// Filing a new post in its groups.
part of state

// Gives the post the next number in each of its groups. If this fails, discard the State.
pub fn State.add(edit self, take post: Post, clock: Moment) fails Rejection {
  claim succeeds == (old self).has_room_for(old post)
  claim if succeeds and (old self).is_valid() { @is_valid() }

  // It's stored as it was written, with one more header at the end.
  claim if succeeds {
    @bodies.row(old post.id) == some(old post.body)
      and @articles.row(old post.id) is some(article)
      and article.arrived == max((old @time) else clock, clock)
      and article.headers == old post.headers + [xref_header(article.places)]
  }

  // It gets the next number in each group that it names, and no other number changes.
  claim every group: GroupName, number: Int {
    if succeeds {
      @numbers.row((group, number))
        == if (old post).groups.has(group) and number == (old self).numbers_used(group) + 1 {
          some(old post.id)
        } else {
          (old @numbers).row((group, number))
        }
    }
  }

  // It can be read in each of them, even if the name was once deleted.
  claim every group: GroupName {
    if succeeds and (old self).is_valid() and (old post).groups.has(group) {
      @has_number(group, (old self).numbers_used(group) + 1)
    }
  }

  // It costs nobody else their post.
  claim if succeeds { @keeps_all_of(old self) }

  if @articles.has(post.id) or @removed.has(post.id) { fail Rejection.duplicate }

  var places = List<Place>()
  for group in post.groups {
    invariant every name: GroupName { @groups.has(name) == (old @groups).has(name) }
    invariant every name: GroupName {
      if post.groups.has(name) and not _rest.has(name) {
        @numbers_used(name) == (old self).numbers_used(name) + 1 and @groups.has(name)
      } else {
        @numbers_used(name) == (old self).numbers_used(name)
      }
    }

    invariant every name: GroupName, number: Int {
      @numbers.row((name, number))
        == if post.groups.has(name)
            and not _rest.has(name)
            and number == (old self).numbers_used(name) + 1 {
              some(post.id)
            } else {
              (old @numbers).row((name, number))
            }
    }

    invariant every place in places { @numbers.row((place.group, place.number)) == some(post.id) }
    invariant every name: Text, number: Int {
      @numbers.row((name, number)) == (old @numbers).row((name, number))
        or ((old @numbers).row((name, number)) is none
          and @numbers.row((name, number)) == some(post.id)
          and places.any(place => place.group == name and place.number == number))
    }

    invariant every name: Text { @numbers_used(name) >= (old self).numbers_used(name) }
    invariant every name: Text, number: Int {
      @numbers.row((name, number)) == (old @numbers).row((name, number))
        or (old self).numbers_used(name) < number <= @numbers_used(name)
    }

    places.push(Place { group, number: @give_number(group, post.id) })
  }

  arrived = @stamp(clock)
  @articles.insert(post.id, Article {
    arrived,
    places,
    headers: post.headers + [xref_header(places)],
    body_size: post.body.size,
    body_lines: post.body.count(c => c == '\n'),
  })

  @bodies.insert(post.id, post.body)
}

// The post's ID is new, and each of its groups exists and has a number left.
spec fn State.has_room_for(self, post: Post) -> Bool {
  is_new = @articles.row(post.id) is none and @removed.row(post.id) is none
  is_new and every name in post.groups {
    @groups.row(name) is some(group) and group.numbers_used < max_article_number
  }
}

fn State.give_number(edit self, name: GroupName, id: MessageId) -> ArticleNumber fails Rejection {
  group = @groups.get(name) else fail Rejection.unknown_group
  number = ArticleNumber.of(group.numbers_used + 1) else fail Rejection.out_of_numbers
  @groups.put(name, Group { ..group, numbers_used: number })
  @numbers.insert((name, number), id)
  number
}

// With this, a newsreader marks a cross-posted article as read in all of its groups.
fn xref_header(places: [Place]) -> Header {
  Header { name: "Xref", content: "{article_format.server_name} {format_places(places)}".bytes }
}

pub fn format_places(places: [Place]) -> Text {
  places.map(place => "{place.group}:{place.number}").join(" ")
}
