// The stored data, and the rules that every change to it has to follow.
import server/saved_state
import server/store
import ./names { Description, GroupName }

pub data Group { description: Description, created: Moment }

pub type State { pub readonly groups: store.Table<Text, Group> = store.Table() }

pub State is store.Tables

pub const database = saved_state.Database<State>.new()

pub State is saved_state.Stored {
  // This runs after every change, and nothing is saved if a rule is broken.
  fn rules(_before: State, _after: State, edit _tx: saved_state.Tx) {}
}

// Adds a group and returns true, or changes only the description of one that's already there.
pub fn State.set_group(edit self, name: GroupName, description: Description, now: Moment) -> Bool {
  if @groups.update(name, group => { group.description = description }) { return false }
  @groups.insert(name, Group { description, created: now })
  true
}
