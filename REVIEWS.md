# Reviews

## 2027-01-08, at 14c02f3
One bug was found, and it's about time. No answer broke a rule in SPEC.md, README.md or NOTES.md,
and nothing panicked.

Tried, on the built program:
- Each limit on sizes, nesting and numbers, from both sides, and slots that wrap around.
- Odd text in all three files: line endings, byte-order marks, NUL, UTF-16 and keywords as names.
- Links, folders, slow pipes, closed streams, swapped files, repeated writes, and the program's own
  output as its input.
- `--fold` with bad names, packed neighbors, contests, warnings and `--find-keys`.
- 40,000 writes built from known names, with no keys listed. `--find-keys` named none wrongly. It
  left 4 unexplained, as README.md's limits say that it would.
- test/model.py on 3,200 new seeds, and inputs of a million writes in six shapes.

### Bug: finding a chain of keys takes minutes, with no word, if a map holds arrays of arrays
The input is 8,000 writes by 3,000 users, with 5,000 numbered loans. 100 of the users form a chain,
in which each is only seen as the spender of the one before. `P.orders` is never written. This makes
the files:

```python
import random, re, subprocess
open("layout", "w").write("""struct Order { amount: u256, memo: [u8] }
module P { balances: map<address, u256>, allowed: map<address, map<address, u256>>
           loans: map<u256, u256>, orders: map<address, [Order]> }""")
random.seed(1)
users = [hex(random.getrandbits(160)) for _ in range(3000)]
names = [f"P.balances[{u}]" for u in users[:2900]] + [f"P.loans[{n}]" for n in range(5000)]
names += [f"P.allowed[{a}][{b}]" for a, b in zip(users[2899:], users[2900:])]
located = subprocess.check_output(["tmp/main", "locate", "layout", *names], text=True)
open("writes", "w").writelines(f"{s} 0 1\n" for s in re.findall(r"slot (\w+)", located))
```

**The right answer** is the report within seconds. Given the found keys, plain `explain` prints it
in 1.4 s. With `orders` taken out of the layout, `--find-keys` prints it in 0.9 s. README.md gives
"a few seconds at most" for a pool with as many users and loans, and doesn't say that the number of
rounds multiplies the time. test/many_keys.py expects even a chain of 3,000 to take under 10 s.

**What it did:** `keys layout writes` and `explain layout writes --find-keys` each took about 140 s,
with nothing on standard error. The report was right. On a like input with a chain of 3,000, it had
printed nothing when it was stopped after 8 minutes, and took 4 s without `orders`.

### For the owner to decide
These look deliberate, but could hurt a user. Each was seen. `alice` is the key in
examples/vault.keys, and A is the slot of `P.balances[alice]` in
`module P { balances: map<address, u256> }`.

1. **`--find-keys` can turn a stray write into a clean report, and `--fold` then hides it.** A lone
   write at A + 1 is `??`, with exit code 1. With `--find-keys` it's the balance of a made-up
   address, `0xa11ce003d986…`, with exit code 0, even though alice is listed. With
   `--fold P.balances` too, it's just `folded P.balances: 1 change`. README.md says "near a real
   entry", but A + 1,000,000,000 passes as well. Should a report say which keys were found?
2. **A write far past an array's end can get no warning.** If no write shows the length,
   `P.holders[4000000000]` exits with 0, and is folded. Nor is there a warning for item 900 just
   after the length went from 1000 to 1.
3. **A collision that the search doesn't reach looks like an ordinary change.** A forged `bytes32`
   key that lands on alice's balance is only contested if it's listed. `--find-keys` doesn't look
   for it, and `layout` exits with 0 even when it is listed. A module that lies on
   `P.rounds[500].paid[alice]` passes both `layout` and `explain` at the default reach.
4. **Writes that were cut short can pass.** A last line `0 1000 10`, with no line ending, is read as
   a change to 10. Empty input is a clean report, with exit code 0.
5. **Writes can make a search long with no announcement.** 500,000 pushes to a `[R]`, where R has a
   map, took two minutes with 20,000 keys.
6. **A bool that becomes `invalid(0x02)` isn't a warning.** It exits with 0, and is folded.
7. **A key's name is shown for any equal address.** With `ADMIN_ROLE = 0` listed for a `bytes32`
   map, giving up ownership reads `P.owner: alice -> ADMIN_ROLE`.
8. **Two modules with the same variables can't be folded at all,** as with an old and a new version
   of a contract, since all their slots are contested. This is the open question in NOTES.md.

## 2027-01-08, second review, at 66f9a9a
The code is the same as in the review above. One more bug was found, and it's about time too. No
answer broke a rule in SPEC.md, README.md or NOTES.md, and nothing panicked.

Tried, on the built program:
- Signals while reading, searching and printing, pipes that don't block or that stall for 400 s, a
  limit on the output's size, 300,000 lines that end in CR alone, and malformed options.
- 12,000 layouts and `locate` names, each with a few tokens changed.
- 45,000 cases of test/model.py with other constants: every scalar width, keys at the edges of their
  types, and modules that cross a limb's carry or lie on an entry or an array's last items.
- The times of 3,000 modules, 300,000 fields, 256-slot entries, keys that differ only in their high
  bits, and the gaps that README.md names in the count for a long search.

### Bug: unrelated writes make finding a chain of keys take minutes, with no word
This is like the bug above, but needs no array inside a map or an array. The input is a million
writes. 10,000 of them are a chain, in which each user is only seen as the spender of the one
before, and the rest are items of a plain array, which need no key. So it takes an unusually long
chain. This makes the files:

```python
import random, re, subprocess
open("layout", "w").write("""module P { balances: map<address, u256>, log: [u256]
                                        allowed: map<address, map<address, u256>> }""")
random.seed(1)
users = [hex(random.getrandbits(160)) for _ in range(10_000)]
names = ["P.log[0]", f"P.balances[{users[0]}]"]
names += [f"P.allowed[{a}][{b}]" for a, b in zip(users, users[1:])]
located = subprocess.check_output(["tmp/main", "locate", "layout", *names], text=True)
log, *slots = [int(s, 16) for s in re.findall(r"slot (\w+)", located)]
open("writes", "w").writelines(f"{s:#x} 0 1\n" for s in slots + [log + n for n in range(990_000)])
```

**The right answer** is the report in about 20 s or less. `keys` finds the same keys in 10 s from
the first 10,000 lines alone, and with those keys plain `explain` reports the whole file in 7 s.
README.md gives about 4 s for a million writes that each have a new key, and doesn't say that the
number of rounds multiplies the time.

**What it did:** `keys layout writes` took 122 s, and `explain layout writes --find-keys` 108 s,
with nothing on standard error. The answers were right. With a chain of 3,000, as in
test/many_keys.py, `--find-keys` took 40 s, against 2 s with the keys listed.

### For the owner to decide
These follow README.md and NOTES.md, but could hurt a user. Each was seen. The numbers go on from
the list above.

9. **One impossible length silences an array's warnings, even for earlier writes.** In
   `module P { h: [u256] }`, take the length from 3 to 4 and write item 900. That's "past the end",
   with exit code 1. Then let the length go to 0 and underflow to 4294967295. Now nothing warns,
   the exit code is 0, and `--fold P.h` shows only `folded P.h: 4 changes`. This is akin to 2.
10. **Finding keys isn't practical for an ordinary large token.** With 200,000 writes to as many
    holders' `balances`, `keys` takes 0.6 s. Declare a `map<address, map<address, u256>>` too, never
    written, and it was stopped after 9 minutes with no key printed. That's announced, but the
    advice is "list fewer keys or lower --reach", when no key is listed and there's no array.
    README.md's "about 4 seconds" for a million addresses doesn't mention this.
11. **What the count leaves out can cost minutes, with no announcement.** With 20,000 keys, a map of
    maps takes 4 s. If its entries are structs of 20 numbers and an array, it takes 57 s, or 112 s
    with `--find-keys`. If 40 modules each declare the same map of maps, it takes 153 s.
12. **An address is practically never found from one field of a two-slot entry.** README.md says
    that two addresses "may fit". With `map<address, A>` and `A { balance: u256, nonce: u256 }`,
    10,000 writes to just the balances gave `2 keys fit` 10,000 times, and no key.
13. **`--find-keys` can name a made-up address even when the layout is right.** Take
    `module V1 { m: map<address, u256> } module V2 { m: map<address, [u256; 300]> }`, and write item
    5 of an unlisted user's entry in V2. It's shown as item 0 of a look-alike address. The slot is
    contested, so the exit code is 1, but neither name is the one that was written.
