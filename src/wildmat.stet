// Patterns for the names of groups (RFC 3977, section 4).
import glob

data Pattern { text: Text, is_negated: Bool }

pub type Wildmat { patterns: List<Pattern> }

pub fn everything() -> Wildmat {
  Wildmat { patterns: [Pattern { text: "*", is_negated: false }] }
}

pub fn parse(text: Str) -> Wildmat? {
  if text.starts_with("!") or text.has_controls() { return none }

  var patterns = List<Pattern>()
  for part in text.split(',') {
    pattern = part.trim_prefix("!")
    if pattern.is_empty() or pattern.bytes.any(c => c is '!' | '[' | '\\' | ']') { return none }
    patterns.push(Pattern { text: pattern, is_negated: part.starts_with("!") })
  }

  Wildmat { patterns }
}

// The last pattern that matches decides.
pub fn Wildmat.matches(self, name: Str) -> Bool {
  @patterns.last_where(pattern => glob.matches_wildcard(pattern.text, name)) is some(decider)
    and not decider.is_negated
}

test "the examples in RFC 3977" {
  for (text, name, expected) in [
    ("a*,!*b,*c*", "aaa", true),
    ("a*,!*b,*c*", "abb", false),
    ("a*,!*b,*c*", "ccb", true),
    ("a*,!*b,*c*", "xxx", false),
    ("abc,def", "def", true),
    ("abc", "abcd", false),
    ("?a*", "£a", true),
    ("*a??", "bab", false),
  ] {
    expect parse(text)?.matches(name) == some(expected)
  }
}

expect parse(each("", "!a", "a,", "a,!", "a,!!b", "a!b", "[ab]", "a\\*")) is none
