// The stored data. Only this module can write its tables, and that includes its parts in state/, so
// put other work elsewhere.
part state/rules, state/validity
part state/time, state/groups, state/lookups
part state/posting, state/removal, state/deletion, state/expiry

import server/saved_state
import server/store
import ./names {
  ArticleNumber, Days, Description, GroupName, MessageId, SkipCount, max_article_number,
}
import ./article_format { Header, Post, Rejection }

pub data Group {
  description: Description,
  created: Moment,
  // How many numbers have ever been given out or skipped. It can't be worked out from the group's
  // articles, since the latest may be gone.
  numbers_used: NumberCount = 0,
}

type NumberCount = Int where 0 <= it <= max_article_number

// What's remembered of a name since its group was last deleted.
data Deletion {
  // No article is still in a place with this number or a lower one.
  last_number: NumberCount,
  // What a new group of this name starts from. It's higher if numbers have been skipped since.
  numbers_used: NumberCount,
}

pub data Place { group: GroupName, number: ArticleNumber }

// All of an article but its body, which an overview doesn't need to read.
pub data Article {
  arrived: Moment,
  // Where it was filed, as its Xref says. `State.places_of` leaves out groups deleted since.
  places: List<Place>,
  headers: List<Header>,
  body_size: Size,
  body_lines: Size,
}

fn Article.is_at(self, group: Str, number: Int) -> Bool {
  @places.any(place => place.group == group and place.number == number)
}

// The lines of the headers, each ending with CRLF.
pub fn Article.head(self) -> List<u8> {
  @headers.flat_map(header => concat([header.name, ": ", header.content, "\r\n"]))
}

// The number of bytes in the headers, the blank line and the body.
pub fn Article.size(self) -> Int { @head().size + 2 + @body_size }

pub data ArticleIndexes { arrived: store.Index<Moment> }

pub ArticleIndexes is store.Indexes<Text, Article> {
  fn add_keys(edit self, _id: Text, article: Article) { @arrived.add(article.arrived) }
}

pub type State {
  // The school's days, which a group follows unless it has its own.
  pub keep_days: Days = 180,
  pub readonly own_days: store.Table<Text, Days> = store.Table(),
  // The server's own time, as of when it last read the clock. It's none until it first has.
  pub readonly time: Moment? = none,
  // How often a teacher has set that time, which is how the rules know that one just did.
  times_trusted: Int = 0,
  // The log has said that the clock and that time differ, and they haven't agreed since.
  pub is_drift_logged: Bool = false,
  pub readonly groups: store.Table<Text, Group> = store.Table(),
  // A row stays when its name is used again. The next four tables may have rows left over from a
  // deleted group, so ask `visible_id`, `has_article` or `still_has` whether something is there.
  deletions: store.Table<Text, Deletion> = store.Table(),
  // The message ID of the article that has each number in each group.
  pub readonly numbers: store.Table<(Text, Int), Text> = store.Table(),
  pub readonly articles: store.Table<Text, Article, store.InMemory, ArticleIndexes> = store.Table(),
  bodies: store.Table<Text, List<u8>> = store.Table(),
  // The articles that never expire, by message ID.
  pub readonly pins: store.Table<Text, ()> = store.Table(),
  // When each article that's gone was removed. A newsreader that never heard its post accepted
  // will send it again, and that mustn't bring it back.
  removed: store.Table<Text, Moment> = store.Table(),
}

pub State is store.Tables

pub const database = saved_state.Database<State>.new()
