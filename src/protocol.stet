// Parses the lines that clients send. README.md describes them.
import unicode
import ./bloom { Filter }
import ./entry { Entry }
import ./forms { Spelling }

// A filter in base64 takes 43,692 bytes of this.
pub const max_line_size = 44_000

const max_spellings = 8
const max_ruling_size = 2000

const name_bytes = ascii_set_where(c => c.is_letter() or c.is_digit() or c is '.' | '_' | '-' | '@')

type Name = Text where 1 <= it.size <= 64 and it.bytes.all(byte => name_bytes.has(byte))

pub type Command =
  | subscribe(name: Name, filter: Filter, since: Size?)
  | current
  | login(token: Text)
  | publisher(PublisherCommand)

// These need a login.
pub type PublisherCommand =
  | forms(List<Spelling>)
  | rule(spellings: List<Spelling>, text: Text)
  | withdraw(number: Size?)
  | report
  | sheet

// Why a line was refused. The client is sent the case's name and its advice. The connection is
// closed if the client may be guessing tokens, or speaking some other protocol.
pub table Refusal | closes: Bool | advice: Str {
  bad_command     | true         | "that isn't a command"
  bad_token       | true         | "that isn't a publisher's token"
  try_later       | true         | "there have been too many wrong tokens"
  not_logged_in   | false        | "only a publisher may do that"
  not_subscribed  | false        | "only an editor who is subscribed may ask that"
  full            | false        | "the broker has no room for that"
  not_saved       | false        | "the broker couldn't save that on its disk"
  bad_name        | false        | "a name is 1 to 64 ASCII letters, digits or any of . _ - @"
  bad_filter      | false        | "a filter is 32768 bytes, in base64"
  bad_spelling    | false        | "give 1 to 8 spellings of up to 100 bytes, between commas"
  bad_ruling      | false        | "write SPELLINGS: DECISION, in up to 2000 printable bytes"
  bad_since       | false        | "give since a number from 0 to the sheet's last"
  no_ruling       | false        | "that isn't the number of a standing ruling"
}

pub fn parse(line: [u8]) -> Command {
  text = line.utf8() else fail Refusal.bad_command
  match text.trim().cut(' ') {
    ("subscribe", some(rest)) => parse_subscription(rest)
    ("current", none) => :current
    ("login", some(token)) => :login(token)
    ("forms", some(rest)) => :publisher(:forms(parse_spellings(rest)))
    ("rule", some(rest)) => :publisher(parse_ruling(rest.trim()))
    ("withdraw", rest) => :publisher(:withdraw(parse_number(rest else "")))
    ("report", none) => :publisher(:report)
    ("sheet", none) => :publisher(:sheet)
    else => fail Refusal.bad_command
  }
}

fn parse_subscription(text: Str) -> Command {
  claim if succeeds {
    result is :subscribe(_, filter, _)
      and text.word_list() is [_, sent, ..]
      and identical(Filter.decode(sent), some(filter))
  }

  words = text.words().list()
  [name, filter] | [name, filter, "since", ..] = words else fail Refusal.bad_command
  :subscribe(
    Name.of(name) else fail Refusal.bad_name,
    Filter.decode(filter) else fail Refusal.bad_filter,
    if words.size == 2 {
      none
    } else {
      parse_number(words[3..].join(" ")) else fail Refusal.bad_since
    },
  )
}

// Returns none unless it's all digits, and small enough to be on a sheet.
fn parse_number(text: Str) -> Size? { Size.of(try text.trim().to_u64()) }

fn parse_ruling(text: Str) -> PublisherCommand {
  // A catch-up or a withdrawal looks for the spellings that the ruling itself did.
  claim if succeeds {
    result is :rule(spellings, kept)
      and identical(spellings, saved_spellings(Entry { number: 1, text: kept }))
  }

  if text.size > max_ruling_size or text.chars.any(is_line_control) { fail Refusal.bad_ruling }
  :rule(ruling_spellings(text), text)
}

fn ruling_spellings(text: Str) -> List<Spelling> {
  (spellings, some(decision)) = text.cut_text(": ") else fail Refusal.bad_ruling
  if decision.is_blank() { fail Refusal.bad_ruling }
  parse_spellings(spellings)
}

// The sheet has only the text of a ruling, which is read again as it was when the ruling was made.
pub fn saved_spellings(entry: Entry) -> List<Spelling> {
  ruling_spellings(entry.text) catch _ { panic("a ruling that's refused is never saved") }
}

// Whether a longer ruling could begin with these bytes, which may stop partway through a character.
pub fn could_start_ruling(bytes: [u8]) -> Bool {
  bytes.size < max_ruling_size
    and bytes.trim_partial_char().utf8() is some(text)
    and not text.chars.any(is_line_control)
}

// With one of these, a ruling could pass for two lines, or take over an editor's terminal.
fn is_line_control(c: Char) -> Bool {
  unicode.category(c) is :control | :line_separator | :paragraph_separator
}

fn parse_spellings(text: Str) -> List<Spelling> {
  parts = split_spellings(text)
  if parts.size > max_spellings { fail Refusal.bad_spelling }
  parts.map(part => Spelling.parse(part.trim()) else fail Refusal.bad_spelling)
}

// A comma divides spellings, unless it's between two digits, as in "1,000".
fn split_spellings(text: Str) -> List<Str> {
  var parts = List<Str>(), start = 0
  for at, byte in text.bytes {
    if byte == ',' and not (is_digit_at(text, at - 1) and is_digit_at(text, at + 1)) {
      parts.push(text[start..at])
      start = at + 1
    }
  }

  parts.push(text[start..])
  parts
}

fn is_digit_at(text: Str, at: Int) -> Bool { text.get(at) is some('0'..='9') }
