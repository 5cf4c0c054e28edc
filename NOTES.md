# Notes

## Open questions about the spec
None.

## Rules that must always hold
1. No change is hidden: every changed byte is assigned to a variable or listed as unexplained.
2. A map entry is named only when its keys derive exactly that slot.
3. An unchanged neighbor in a packed slot is never reported as changed.
4. When claims on a slot compete, the slot is highlighted and every claim is shown. So a contested
   slot is never folded, and its changes aren't counted as folded.
5. Packing never gives one byte to two fields, or splits a small field between slots.
6. Input that can't be read is refused, with its place. No line is skipped or guessed at.
7. `layout` marks a variable just when `explain`, with the same keys and reach, would contest one of
   its slots given only the write `SLOT 0 0`.
8. `layout` names an item or an entry only when its indexes and keys derive a slot that the variable
   has.
9. A search is never refused or cut short, and announcing a long one never loses a claim.
10. A key is found only when it derives a written slot that had no claim, and no other key fitted
    that slot in that round.
11. `explain --find-keys` has the same standard output and exit code as `explain` given the output
    of `keys` as its last keys file.
12. Finding keys never removes a claim or a contest.
13. Each named change is either printed or counted in one `folded` line, never both.
14. The totals and the exit code are the same with `--fold` as without it.
15. Whether an item is past the end depends on no length but those in the two writes around it.
16. A change with its own warning is never folded, and makes the exit code 1.

## Other rules that a user would notice
- A slot that two modules claim is contested even if their bytes don't overlap, or the write
  changed nothing. A map's own slot counts as a claim, though it explains no bytes.
- Two variables of one module contest a slot if the mixing function puts them both there.
- Under a variable, `layout` lists other modules' variables first. Then come entries and items, its
  own module's too, in the order in which `explain` lists the claims on a slot.
- A write past an array's end is still named as an item. A change inside several growing arrays gets
  a warning for each that it's past the end of, outermost first.
- A long search is announced once for each variable, in declared order. That's after all input has
  been accepted and before any searching, and takes under a second however large the count is. When
  keys are being found, the count is made again before each round, with the keys so far.
- `keys` prints each found key once, by round and then by line, with the earliest line that gave it
  in that round. A slot's line is that of its first write. The `??` lines follow, by line.
- If a found key fits through several maps, `keys` names the entry that `explain` would list first,
  and writes the key as that name shows it.
- A wide key with all its high bits set fits `i64`, so 2^256 - 1 is found as a `u256` key.
- The slots within 256 of a written one wrap around, as slot numbers do, and claimed ones count.
- A write whose old value isn't what the slot's previous write left gets a warning.
- That warning is about the write, so it keeps the heading, and the write's changes are still folded.
- A `--fold` NAME has to be spelled exactly, with no spaces. The first bad one is refused as soon as
  the layout is read, before the keys and the writes are.
- A map with bool keys is always searched, with no keys listed.
- A key that's listed twice counts once. A key with two names, or a name with two keys, is refused.
- A number stays a number, even if it equals a named key.
- A bool that's neither 0 nor 1 is shown as `invalid(0x02)`.
- Slots below 2^32 are shown in decimal, and the rest as 64 hex digits.
- One bad line of input means that no report is printed.
- In any of the files, a line ends at LF or at a lone CR. CRs just before an LF are part of it.
- A comment may hold any other bytes. It needn't be UTF-8.
- A struct or a module needs at least one field, and a fixed array at least one item.
