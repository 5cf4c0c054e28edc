# Notes

## Open questions about the spec
- The spec doesn't define the machine or any file format, so they're invented here. README.md
  gives them.
- A list of writes seldom shows an array's length. Is a write past the end a change to an item, or
  unexplained? Here it's named as an item, with a warning if the writes show that it's past the end.
- Are "two modules that share the same storage" all of those declared, or chosen pairs? Here every
  module in one layout file shares one storage.

## Rules that must always hold
1. No change is hidden: every changed byte is assigned to a variable or listed as unexplained.
2. A map entry is named only when its keys derive exactly that slot.
3. An unchanged neighbor in a packed slot is never reported as changed.
4. When claims on a slot compete, the slot is highlighted and every claim is shown.
5. Packing never gives one byte to two fields, or splits a small field between slots.
6. Input that can't be read is refused, with its place. No line is skipped or guessed at.
