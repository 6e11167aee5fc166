// Parses a newsreader's command line (RFC 3977, section 9.2).
import ./refusal { Refusal }

pub type Command = capabilities | mode_reader | help | quit | list | post

// Each command's keyword and arguments, as HELP shows them.
pub const usages: List<Text> = ["CAPABILITIES", "HELP", "LIST", "MODE READER", "POST", "QUIT"]

pub fn parse(line: [u8]) -> Command fails Refusal {
  words = line.words().list()
  keyword = (words.first() else fail Refusal.unknown_command).utf8_lossy().upper_ascii()
  if not usages.any(usage => usage.cut(' ').0 == keyword) { fail Refusal.unknown_command }

  arguments = words[1..].map(word => word.utf8() else fail Refusal.bad_syntax)
  match (keyword[..], arguments[..]) {
    ("CAPABILITIES", [] | [_]) => :capabilities
    ("MODE", [mode]) if mode.equals_no_case_ascii("READER") => :mode_reader
    ("HELP", []) => :help
    ("QUIT", []) => :quit
    ("LIST", []) => :list
    ("POST", []) => :post
    else => fail Refusal.bad_syntax
  }
}
