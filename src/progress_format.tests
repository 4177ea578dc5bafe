import ./merge { Page }
import ./ranking { Hit }

// Also checks that the line's only newline is its last byte.
fn without_newline(line: Str) -> List<u8> {
  expect line.find('\n') == line.size - 1
  copy line.bytes[..line.size - 1]
}

test "every line reads back as it was written" (
  at: Size,
  header: Header,
  label: Label,
  reply: Reply,
) {
  expect header_in(at, without_newline(header_line(at, header))) == header
  expect entry_in(at, without_newline(broken_line(at, label))) == :broken(label)
  expect entry_in(at, without_newline(line_of(at, json.encode(label) + "\tdiscard")))
    == :discard(label)

  line = without_newline(page_line(at, label, reply, is_starting_over: false))
  expect entry_in(at, line) == :page(label) and page_in(at, line) == reply

  first = without_newline(page_line(at, label, reply, is_starting_over: true))
  expect entry_in(at, first) == :start_over(label) and page_in(at, first) == reply
}

fn awkward_line() -> List<u8> {
  page = Page { hits: [Hit { doc: -1, site: "a\tb", score: 7 }], rest: :at_most(5) }
  reply = Reply { page, next: "\r\n", body_bytes: 100 }
  label = Label { query: "red\tdiscard", shard: "é\n" }
  without_newline(page_line(50, label, reply, is_starting_over: false))
}

test "tabs and newlines in a query, a name or a cursor don't end a field" {
  expect entry_in(50, awkward_line()) == :page(Label { query: "red\tdiscard", shard: "é\n" })
  expect page_in(50, awkward_line()) is some(reply) and reply.next == "\r\n"
}

test "a line that's changed, cut short or moved is damaged" {
  line = awkward_line()
  for i in 0..line.size {
    expect entry_in(50, line[..i]) is none and page_in(50, line[..i]) is none
    for bit in 0..8 {
      var changed = copy line
      changed[i] ^= u8(1 << bit)
      expect entry_in(50, changed) is none and page_in(50, changed) is none
    }
  }

  for at in [0, 49, 51, 50 + (1 << 32)] { expect entry_in(at, line) is none }
}
