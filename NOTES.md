# Notes

## Open questions about the spec
- The spec doesn't define the machine or any file format, so they're invented here. README.md
  gives them.
- A list of writes seldom shows an array's length. Is a write past the end a change to an item, or
  unexplained? Here it's named as an item, with a warning if the writes show that it's past the end.
- Are "two modules that share the same storage" all of those declared, or chosen pairs? Here every
  module in one layout file shares one storage.
- Should a search that would take hours be refused, or cut short with a warning? Here it runs to the
  end in silence, so that no claim is missed. Six nested growing arrays, or a fixed array of a
  billion maps inside a growing one, are enough for minutes, even with one write and no keys.
- Should `layout` flag a module that's declared on top of another's array items or map entries? Here
  it only compares declared slots, and exits with 0. `explain` shows the contest once it's written.

## Rules that must always hold
1. No change is hidden: every changed byte is assigned to a variable or listed as unexplained.
2. A map entry is named only when its keys derive exactly that slot.
3. An unchanged neighbor in a packed slot is never reported as changed.
4. When claims on a slot compete, the slot is highlighted and every claim is shown.
5. Packing never gives one byte to two fields, or splits a small field between slots.
6. Input that can't be read is refused, with its place. No line is skipped or guessed at.

## Other rules that a user would notice
- A slot that two modules claim is contested even if their bytes don't overlap, or the write
  changed nothing. A map's own slot counts as a claim, though it explains no bytes.
- Two variables of one module contest a slot if the mixing function puts them both there.
- An item is only past the end if it's beyond every length that any write shows for its array.
- A write whose old value isn't what the slot's previous write left gets a warning.
- A map with bool keys is always searched, with no keys listed.
- A key that's listed twice counts once. A key with two names, or a name with two keys, is refused.
- A key's name stands for it wherever an address or bytes value equals it. Numbers stay numbers.
- A bool that's neither 0 nor 1 is shown as `invalid(0x02)`.
- Slots below 2^32 are shown in decimal, and the rest as 64 hex digits.
- One bad line of input means that no report is printed.
- In any of the files, a line ends at LF or at a lone CR. CRs just before an LF are part of it.
- A comment may hold any other bytes. It needn't be UTF-8.
- A struct or a module needs at least one field, and a fixed array at least one item.
