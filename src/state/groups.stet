// Adding a group, and counting and skipping its numbers.
part of state

// Adds a group and returns true, or changes only the description of one that's already there.
pub fn State.set_group(
  edit self,
  name: GroupName,
  description: Description,
  clock: Moment,
) -> Bool {
  if @groups.update(name, group => { group.description = description }) { return false }
  created = @stamp(clock)
  @groups.insert(name, Group { description, created, numbers_used: @numbers_used(name) })
  true
}

// Newsreaders remember numbers by a group's name, so the count outlasts the group.
fn State.numbers_used(self, group: Str) -> NumberCount {
  @groups.get(group)?.numbers_used else @deletions.get(group)?.numbers_used else 0
}

// Raises every group's next number. Returns false if that would leave any group without one.
pub fn State.skip(edit self, count: SkipCount) -> Bool {
  claim result == every name: Text {
    if (old @groups).row(name) is some(group) { group.numbers_used + count < max_article_number }
  }

  claim if not result { identical(self, old self) }
  claim identical(self, State { ..old self, groups: @groups, deletions: @deletions })
  claim every name: Text {
    @highest_deleted_number(name) == (old self).highest_deleted_number(name)
  }

  claim every name: Text { @numbers_used(name) >= (old self).numbers_used(name) }
  claim every name: Text {
    if result and (old @groups).row(name) is some(group) {
      @numbers_used(name) == group.numbers_used + count
    }
  }

  names = @groups.all().keys()
  if names.any(name => @numbers_used(name) + count >= max_article_number) { return false }
  for name in names {
    _ = @groups.update(name, group => { group.numbers_used += count })
  }

  @skip_deleted_names(count)
  true
}

// A name that's deleted in a backup may have been used again since. A teacher can't see it, so it
// runs out of numbers rather than stop the skip.
fn State.skip_deleted_names(edit self, count: SkipCount) {
  claim identical(self, State { ..old self, deletions: @deletions })
  claim every name: Text {
    @highest_deleted_number(name) == (old self).highest_deleted_number(name)
      and @numbers_used(name) >= (old self).numbers_used(name)
  }

  for name in @deletions.all().keys() {
    if @groups.has(name) { continue }
    _ = @deletions.update(name, deletion => {
      deletion.numbers_used = min(deletion.numbers_used + count, max_article_number)
    })
  }
}
