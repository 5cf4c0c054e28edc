# Notes

## Rules that must always hold
1. No change is hidden: every changed byte is assigned to a variable or listed as unexplained.
2. An entry or an item is named only when its keys and indexes derive the slot in question. In a
   report that's exactly the written slot, and in `layout` it's a slot that the variable has. For a
   found key, it's a written slot that had no claim, and that no other key fitted in that round.
3. An unchanged neighbor in a packed slot is never reported as changed.
4. When claims on a slot compete, the slot is highlighted and every claim is shown.
5. Folding only hides routine changes. Each named change is either printed or counted in one
   `folded` line, never both, and it's printed if its slot is contested or it has its own warning.
   The totals and the exit code are the same as without `--fold`, so a warning always makes it 1.
6. Packing never gives one byte to two fields, or splits a small field between slots.
7. Input that can't be read is refused, with its place. No line is skipped or guessed at.
8. `layout` marks a variable just when `explain`, with the same keys and reach, would contest one of
   its slots given only the write `SLOT 0 0`.
9. A search is never refused or cut short. Neither announcing a long one nor finding keys ever loses
   a claim or a contest.
10. `explain --find-keys` has the same standard output and exit code as `explain` given the output
    of `keys` as its last keys file.
11. Whether an item is past the end depends on no length but those in the two writes around it.

## Other rules that a user would notice
Input:
- One bad line of input means that no report is printed.
- In any of the files, a line ends at LF or at a lone CR. CRs just before an LF are part of it.
- A comment may hold any other bytes. It needn't be UTF-8.
- A struct or a module needs at least one field, and a fixed array at least one item.
- A key that's listed twice counts once. A key with two names, or a name with two keys, is refused.
- A `--fold` NAME has to be spelled exactly, with no spaces. The first bad one is refused as soon as
  the layout is read, before the keys and the writes are.

Reports and listings:
- A contest is shown even if the write changed nothing.
- A write past an array's end is named as an item. A change inside several growing arrays gets a
  warning for each that it's past the end of, outermost first.
- A write whose old value isn't what the slot's previous write left gets a warning. That's about the
  write and not a change, so it keeps the heading, but doesn't keep the changes from being folded.
- A bool that's neither 0 nor 1 is shown as `invalid(0x02)`.
- Slots below 2^32 are shown in decimal, and the rest as 64 hex digits.
- Under a variable, `layout` lists other modules' variables first. Then come entries and items, its
  own module's too, in the order in which `explain` lists the claims on a slot.

Searching and finding keys:
- A map with bool keys is always searched, with no keys listed.
- Long searches are announced in declared order, and only after all input has been accepted. That
  takes under a second however large the count is.
- `keys` prints each found key once, by round and then by line, with the earliest line that gave it
  in that round. A slot's line is that of its first write. The `??` lines follow, by line.
- If a found key fits through several maps, `keys` names the entry that `explain` would list first,
  and writes the key as that name shows it.
- A wide key with all its high bits set fits `i64`, so 2^256 - 1 is found as a `u256` key.
- The slots within 256 of a written one wrap around, as slot numbers do, and claimed ones count.
