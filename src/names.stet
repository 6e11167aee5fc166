// The names and numbers that identify things. Each is checked once, where it's read.

// This leaves room for a name and three numbers in one 512-byte line of the protocol.
const max_group_name_size = 255

pub type GroupName = Text
  where is_group_name(it), "must be words joined by dots, such as evening.french-1"

pub type Description = Text
  where 1 <= it.size <= 1_000 and not it.has_controls(), "must be one line of up to 1,000 bytes"

// RFC 3977, section 6.
pub const max_article_number = 2_147_483_647
pub type ArticleNumber = Int where 1 <= it <= max_article_number

// How many numbers a teacher may skip at once.
pub type SkipCount = Int where 1 <= it <= 1_000_000

pub type Days = Int where 1 <= it <= 36_500

pub type MessageId = Text where is_message_id(it)

// RFC 3977, section 3.6.
fn is_message_id(text: Str) -> Bool {
  3 <= text.size <= 250
    and text.starts_with("<")
    and text.find('>') == some(text.size - 1)
    and text.bytes.all(c => c is '!'..='~')
}

// RFC 5536, section 3.1.4.
fn is_group_name(text: Str) -> Bool {
  text.size <= max_group_name_size and text.split('.').all(word => is_name_word(word))
}

fn is_name_word(word: Str) -> Bool {
  not word.is_empty() and word.bytes.all(c => c.is_letter() or c.is_digit() or c is '+' | '-' | '_')
}

expect GroupName.of("evening.c++_1") is not none
expect GroupName.of(each("", "a..b", ".a", "a b", "a,b", "a:1", "a*", "a".repeat(256))) is none
expect Description.of(each("", "two\r\nlines", "a\ttab")) is none
expect MessageId.of(each("<a>", "<a@b>", "<{"a".repeat(248)}>")) is not none
expect MessageId.of(each("", "<>", "a@b", "<a b>", "<a>b>", "<é>", "<{"a".repeat(249)}>")) is none
