// The lines of a progress file. After `first_line` comes a Header, and then entries, which are only
// ever added at the end. Each of these lines has fields between tabs, and begins with a checksum:
//
//     CHECKSUM  HEADER
//     CHECKSUM  LABEL  PAGE
//     CHECKSUM  LABEL  afresh  PAGE
//     CHECKSUM  LABEL  broken
//     CHECKSUM  LABEL  discard
//
// The last three discard the label's earlier pages. `afresh` is for a shard that started over, and
// has the first page that replaces them, so that a kill leaves one or the other. `broken` says, for
// good, that the shard broke its order or its bound. Only earlier versions wrote `discard`.
//
// The fields in capitals after the checksum are JSON, which never has a raw tab or newline. So a
// line that was cut short is one without its newline, and a label can be read without its page.
import crc
import json { Json }
import ./shards { Reply }

pub const first_line = "%topshards progress 1\n"

// What all the pages of a file were asked for under.
pub data Header { index_version: Text, page_size: Int }

// Whose page an entry holds, or whose earlier pages it discards.
pub data Label { query: Text, shard: Text }

data SavedPage { reply: Reply }

Header is Json { is_saved = true }
Label is Json { is_saved = true }
SavedPage is Json { is_saved = true }

pub type Entry = page(Label) | start_over(Label) | broken(Label) | discard(Label)

const start_over_mark = "afresh\t"
const broken_mark = "broken"
const discard_mark = "discard"

// It covers the line's offset too, so that a missing line can't go unnoticed and skip a page.
fn checksum(at: Size, fields: [u8]) -> Text {
  Int(crc.crc32c(crc.crc32c(0, u64(at).le_bytes()), fields)).hex(8)
}

fn line_of(at: Size, fields: Str) -> Text { "{checksum(at, fields)}\t{fields}\n" }

fn fields_in(at: Size, line: [u8]) -> Str? {
  (written, rest) = line.cut('\t')
  fields = try rest
  if written == checksum(at, fields).bytes { fields.utf8() } else { none }
}

// These return the line that belongs at offset `at`, with its newline.

pub fn header_line(at: Size, header: Header) -> Text { line_of(at, json.encode(header)) }

pub fn page_line(at: Size, label: Label, reply: Reply, is_starting_over: Bool) -> Text {
  mark = if is_starting_over { start_over_mark } else { "" }
  line_of(at, "{json.encode(label)}\t{mark}{json.encode(SavedPage { reply })}")
}

pub fn broken_line(at: Size, label: Label) -> Text {
  line_of(at, "{json.encode(label)}\t{broken_mark}")
}

// These take the line that was found at offset `at`, without its newline, and return none if it's
// damaged.

pub fn header_in(at: Size, line: [u8]) -> Header? {
  json.try_decode<Header>(try fields_in(at, line))
}

pub fn entry_in(at: Size, line: [u8]) -> Entry? {
  (first, rest) = (try fields_in(at, line)).cut('\t')
  label = try json.try_decode<Label>(first)
  contents = try rest
  if contents == broken_mark { return :broken(label) }
  if contents == discard_mark { return :discard(label) }
  if contents.starts_with(start_over_mark) { :start_over(label) } else { :page(label) }
}

pub fn page_in(at: Size, line: [u8]) -> Reply? {
  (_, rest) = (try fields_in(at, line)).cut('\t')
  (try json.try_decode<SavedPage>((try rest).trim_prefix(start_over_mark))).reply
}
