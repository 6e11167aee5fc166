// What passes between a teacher's command and the server. Only the running server can open the
// store, so a command sends it an Order as one line of JSON through a Unix socket. It gets a Reply
// in the same way, and then any list as a block.
import json { Json }
import ../names { ArticleNumber, Days, Description, GroupName, MessageId, SkipCount }
import ../timekeeping { Drift }

pub const max_line_size = 4_096

// Only a confirmed request, which is one with --yes, may make a post due or delete a group that has
// posts.
pub type Order = change(request: Request, is_confirmed: Bool) | list(Listing)

pub type Request =
  | set_group(GroupName, Description)
  | delete_group(GroupName)
  | remove(PostName)
  | pin(PostName)
  | unpin(PostName)
  | keep(Days?)
  | keep_group(GroupName, GroupDays)
  | skip(SkipCount)
  | trust_clock

pub type Listing = courses | pins
pub type GroupDays = show | own(Days) | follow_school
pub type PostName = by_id(MessageId) | by_number(GroupName, ArticleNumber)
pub type Answer = done(Text) | listed | failed(Text)
pub data Reply { answer: Answer, drift: Drift? = none }

pub Order is Json
pub Reply is Json

// Reads `<id@host>` or `group:number`, which is how a post's Xref header names it.
pub fn parse_post_name(text: Str) -> PostName? {
  if MessageId.of(text) is some(id) { return :by_id(id) }
  (group, digits) = text.cut(':')
  number = try (try digits).parse_digits(10)
  :by_number(try GroupName.of(group), try ArticleNumber.of(number))
}
