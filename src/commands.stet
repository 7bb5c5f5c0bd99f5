// Reads the driver's command lines.
must not panic

import ./cue { Entry, Kind, Page, max_page }
import ./rules { Mode }

pub type Command =
  | write(List<Entry>)
  | get(Page)
  | list(first: Page, last: Page)
  | check
  | repair(List<Entry>)
  | erase(Page)
  | cut(max_bytes: Size, entries: List<Entry>, mode: Mode)
  | flip(Page)
  | hold
  | rewind

// Failures 2 to 4, and a lone page that's out of range. A batch's ranges are the planner's to
// check, so a malformed entry wins over one that's out of range, wherever each is in the line.
pub type Mistake = unknown | missing | malformed | range

// Only a space separates words, so a tab or a CR is part of one.
pub fn is_blank(line: [u8]) -> Bool { line.all(byte => byte == ' ') }

// Returns none for a blank line.
pub fn parse(line: [u8]) -> Command? {
  words = line.split(' ').filter(word => not word.is_empty())
  name = try words.first()
  operands = words[1..]
  match name.utf8() else fail Mistake.unknown {
    "write" => :write(parse_entries(operands))
    "get" => :get(parse_lone_page(operands))
    "list" => parse_list(operands)
    "check" if operands.is_empty() => :check
    "repair" => :repair(parse_entries(operands))
    "erase" => :erase(parse_lone_page(operands))
    "cut" => parse_cut(operands)
    "flip" => :flip(parse_lone_page(operands))
    "hold" if operands.is_empty() => :hold
    "rewind" if operands.is_empty() => :rewind
    "check" | "hold" | "rewind" => fail Mistake.malformed
    else => fail Mistake.unknown
  }
}

fn parse_list(words: [[u8]]) -> Command {
  if words.is_empty() { return :list(0, max_page) }
  if words.size < 2 { fail Mistake.missing }
  if words.size > 2 { fail Mistake.malformed }

  // Both are read before either is checked, since `malformed` wins over `range`.
  (first, last) = (parse_number(words[0]), parse_number(words[1]))
  :list(page_of(first), page_of(last))
}

fn parse_cut(words: [[u8]]) -> Command {
  if words.size < 2 { fail Mistake.missing }
  is_repair = words[1] == "repair"

  // The entries are read first, since `missing` wins over a malformed size.
  entries = parse_entries(if is_repair { words[2..] } else { words[1..] })
  :cut(parse_number(words[0]), entries, if is_repair { :repair } else { :write })
}

fn parse_lone_page(words: [[u8]]) -> Page {
  if words.is_empty() { fail Mistake.missing }
  [word] = words else fail Mistake.malformed
  page_of(parse_number(word))
}

fn page_of(number: Size) -> Page { Page.of(number) else fail Mistake.range }

fn parse_entries(words: [[u8]]) -> List<Entry> {
  if words.is_empty() { fail Mistake.missing }
  words.map(word => parse_entry(word))
}

fn parse_entry(word: [u8]) -> Entry {
  [page, kind, target, value, fade] = word.split(':').list() else fail Mistake.malformed
  Entry {
    page: parse_number(page),
    kind: Kind.from_letter(kind) else fail Mistake.malformed,
    target: parse_number(target),
    value: parse_number(value),
    fade: parse_number(fade),
  }
}

// A number may have any count of digits. One above 2^56 reads as 2^56, which is still beyond every
// field's range and every write's size.
fn parse_number(word: [u8]) -> Size { word.parse_size_clamped() else fail Mistake.malformed }
