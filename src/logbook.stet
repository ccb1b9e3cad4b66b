// The log of one line: which of its entries are kept, and how they're laid out. The narrator
// supplies the words.
import unicode/wrapping

const line_width = 78.0

pub type Entry =
  | remark(Text)  // What a move did, or why something was refused.
  | honor(Text)
  | receipt(Text)  // The answer to a hint, an undo or a restart, or the start of a trip.

pub type Logbook { pub readonly entries: List<Text> }

pub fn Logbook.new() -> Logbook { Logbook { entries: [] } }

// A long run of moves would make the same remarks over and over, so each is only made once. Every
// honor and receipt is kept. A receipt isn't wrapped, so that any moves in it can be pasted.
pub fn Logbook.add(edit self, entry: Entry) {
  match entry {
    :remark(text) => @entries.push_unique(wrap(text))
    :honor(text) => @entries.push(wrap(text))
    :receipt(text) => @entries.push(text)
  }
}

pub fn wrap(prose: Str) -> Text {
  wrapping.at_spaces(prose, line_width, word => F64(word.size)).join("\n")
}

test "a remark is made once, and honors and receipts every time" {
  var log = Logbook()
  for _ in 0..2 {
    for entry in [Entry.remark("a"), :honor("b"), :receipt("c")] { log.add(entry) }
  }

  expect log.entries == ["a", "b", "c", "b", "c"]
}

test "a long entry is wrapped, unless it's a receipt" {
  long = "{"wait, ".repeat(20)}sleep"
  var log = Logbook()
  for entry in [Entry.remark(long), :honor(long), :receipt(long)] { log.add(entry) }
  expect log.entries.map(entry => entry.lines().size) == [2, 2, 1]
}
