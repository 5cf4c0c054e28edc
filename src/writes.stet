// The list of raw writes.
import ./word { ByteIndex, Word }

pub data Write { line_number: Int, slot: Word, before: Word, after: Word }

pub table WriteError | message: Str {
  wrong_count        | "expected three numbers: SLOT OLD NEW"
  bad_slot           | "the slot isn't a number of up to 256 bits"
  bad_before         | "the old value isn't a number of up to 256 bits"
  bad_after          | "the new value isn't a number of up to 256 bits"
}

// Returns none for a line that's blank or only a comment.
pub fn parse_line(line: [u8], line_number: Int) -> Write? {
  // No line is skipped or guessed at: it's blank, or it's read exactly, or it's refused.
  spec parts = line.cut('#').0.word_list()
  claim fails
    == not (parts.size == 0
      or (parts.size == 3 and every part in parts { word.parse(part) is not none }))
  claim if succeeds {
    match result {
      some(write) => parts.size == 3
        and write.line_number == line_number
        and write.slot == word.parse(parts[0])
        and write.before == word.parse(parts[1])
        and write.after == word.parse(parts[2])
      none => parts.size == 0
    }
  }

  var words = line.cut('#').0.words()
  slot = try words.next()
  (some(before), some(after), none) =
    (words.next(), words.next(), words.next()) else fail WriteError.wrong_count

  Write {
    line_number,
    slot: word.parse(slot) else fail WriteError.bad_slot,
    before: word.parse(before) else fail WriteError.bad_before,
    after: word.parse(after) else fail WriteError.bad_after,
  }
}

// The write `SLOT 0 0` for each slot, to search for slots that have no values to show.
pub fn blanks_at(slots: [Word]) -> List<Write> {
  slots.map(slot => Write { line_number: 0, slot, before: Word.of(0), after: Word.of(0) })
}

pub fn Write.changes(self, at: ByteIndex) -> Bool { @before.byte(at) != @after.byte(at) }

// Comparing bytes misses no difference between two values.
pub proof fn a_change_shows_in_some_byte(write: Write) {
  require write.before != write.after
  claim any at in 0..32 { write.changes(at) }
}

test "a write is a slot, an old value and a new one" {
  expect parse_line(" 7\t0x10  255 # mint", 3)
    == Write { line_number: 3, slot: Word.of(7), before: Word.of(16), after: Word.of(255) }
  expect parse_line(each("", "  ", "# 1 2 3"), 1) is none
  expect parse_line(each("1", "1 2", "1 2 3 4", "1 2 # 3"), 1) fails :wrong_count
  expect parse_line("x 2 3", 1) fails :bad_slot
  expect parse_line("1 -2 3", 1) fails :bad_before
  expect parse_line("1 2 0x", 1) fails :bad_after
}
