#!/usr/bin/env python3
"""Compares reports, listings and found keys with a slow, plain model, on random contracts.

The model lists every variable that README.md says is searched for, and then looks each write up in
that list. A type is ("scalar", name, width), ("struct", name, fields), ("fixed", item, count),
("growing", item) or ("map", key, value).
"""
import collections
import difflib
import itertools
import random
import re
import subprocess
import sys

from program import PROGRAM, save

WORD = 2**256
MAX_ITEMS = 2**32
INDEXES = [*range(10), 31, 32, 199, 200, 255, 256, 491, 492, 497, 499, 500, 999, MAX_ITEMS - 1]
LENGTHS = [0, 2, 500, 1000, 2**31 - 1, 2**31, MAX_ITEMS - 1]
SCALARS = [("scalar", name, width) for name, width in [
    ("bool", 1), ("address", 20), ("u8", 1), ("u24", 3), ("u96", 12), ("u128", 16), ("u256", 32),
    ("i8", 1), ("i88", 11), ("i256", 32), ("bytes2", 2), ("bytes31", 31), ("bytes32", 32)]]
ADDRESS = SCALARS[1]
KEYS = [0, 1, 200, 0xA11CE << 130, WORD - 1, WORD - 300]
BASES = [0, 0, 2, WORD - 2, 2**200]
MULTIPLIER = 0x9E3779B97F4A7C15
INVERSE = pow(MULTIPLIER, -1, 2**64)
KINDS = ["struct", "fixed", "growing", "map"]

# `scalar` is none for a map's own slot, which has a `key_type` and an `entry`. `indexes` pairs each
# growing array's slot with an index. `region` numbers the module, entry or items that it's in.
Leaf = collections.namedtuple("Leaf", "module name offset scalar key_type indexes region entry",
                              defaults=[None])
regions = itertools.count()


def stir(word, seed):
    limbs, last = [(word >> 64 * i) % 2**64 for i in range(4)], 0
    for i in [0, 1, 2, 3, 0, 1, 2, 3]:
        product = (limbs[i] + last + seed) * MULTIPLIER % 2**64
        last = limbs[i] = product ^ (product >> 32)
    return sum(limb << 64 * i for i, limb in enumerate(limbs))


def forge(map_slot, target):
    """Returns the key whose entry is at `target`."""
    limbs = [(target >> 64 * i) % 2**64 for i in range(4)]
    for step in reversed(range(8)):
        product = limbs[step % 4] ^ (limbs[step % 4] >> 32)
        last = limbs[(step - 1) % 4] if step else 0
        limbs[step % 4] = (product * INVERSE - last - 3) % 2**64
    return sum(limb << 64 * i for i, limb in enumerate(limbs)) ^ stir(map_slot, 2)


def pack(types):
    """Returns each value's (slot, offset), and the number of slots that they take."""
    places, slot, used = [], 0, 0
    for each in types:
        if used > 0 and (each[0] != "scalar" or used + each[2] > 32):
            slot, used = slot + 1, 0
        places.append((slot, used))
        if each[0] == "scalar":
            used += each[2]
        else:
            slot += pack([part for _, part in parts(each)])[1] if parts(each) else 1
    return places, slot + (used > 0)


def parts(of):
    if of[0] == "struct":
        return [("." + name, each) for name, each in of[2]]
    return [(f"[{i}]", of[1]) for i in range(of[2])] if of[0] == "fixed" else []


def show(scalar, value, keys):
    """`keys` maps each known key to its name, or to none."""
    _, name, width = scalar
    value %= 256**width
    if name == "bool":
        return {0: "false", 1: "true"}.get(value, f"invalid(0x{value:02x})")
    if name[0] == "i":
        return str(value - 256**width if value >= 256**width // 2 else value)
    return str(value) if name[0] == "u" else keys.get(value) or f"0x{value:0{2 * width}x}"


def show_value(scalar, value, keys):
    is_nobody = scalar == ADDRESS and value % 2**160 == 0
    return show(scalar, value, {} if is_nobody else keys)


def keys_for(scalar, keys):
    _, name, width = scalar
    if name == "bool":
        return [0, 1]
    bias = 256**width // 2 if name[0] == "i" else 0
    return [key for key in keys if (key + bias) % WORD < 256**width]


def item_pattern(item):
    """Items repeat a pattern. Returns the offsets of the items in it, and its number of slots."""
    if item[0] != "scalar":
        return [0], pack([item])[1]
    return [offset for slot, offset in pack([item] * 32)[0] if slot == 0], 1


def lengths_at(slot, writes):
    return [n % 2**32 for write in writes if write[0] == slot for n in write[1:]]


def lengths_around(slot, writes, at):
    """The lengths in the last write to `slot` before position `at`, and the first from it on."""
    return lengths_at(slot, writes[:at])[-2:] + lengths_at(slot, writes[at:])[:2]


def searched_items(slot, item, keys, writes, reach):
    indexes = {*range(reach), *keys}
    for length in lengths_at(slot, writes):
        indexes.update(range(length - reach, length))
    offsets, slots = item_pattern(item)
    first = stir(slot, 1)
    for written, _, _ in writes:
        start = (written - first) % WORD // slots * len(offsets)
        if start < MAX_ITEMS:
            indexes.update(range(start, start + len(offsets)))
    return sorted(index for index in indexes if 0 <= index < MAX_ITEMS)


def leaves(of, slot, leaf, keys, pick_items):
    """`pick_items` gives the indexes to list, from a growing array's slot and its item's type."""
    slot %= WORD
    if of[0] == "scalar":
        yield slot, leaf._replace(scalar=of)
    elif of[0] == "map":
        yield slot, leaf._replace(key_type=of[1], entry=of[2])
        for key in keys_for(of[1], keys):
            entry = leaf._replace(name=f"{leaf.name}[{show(of[1], key, keys)}]",
                                  region=next(regions))
            yield from leaves(of[2], stir(stir(slot, 2) ^ key, 3), entry, keys, pick_items)
    elif of[0] == "growing":
        yield slot, leaf._replace(name=leaf.name + ".length", scalar=("scalar", "u32", 4))
        first, region = stir(slot, 1), next(regions)
        offsets, slots = item_pattern(of[1])
        for i in pick_items(slot, of[1]):
            distance, offset = i // len(offsets) * slots, offsets[i % len(offsets)]
            item = leaf._replace(name=f"{leaf.name}[{i}]", offset=offset, region=region,
                                 indexes=leaf.indexes + [(slot, i)])
            yield from leaves(of[1], first + distance, item, keys, pick_items)
    else:
        for (name, each), (distance, offset) in zip(parts(of), pack([p for _, p in parts(of)])[0]):
            part = leaf._replace(name=leaf.name + name, offset=offset)
            yield from leaves(each, slot + distance, part, keys, pick_items)


def storage(modules, keys, pick_items):
    slots = collections.defaultdict(list)
    for base, module in modules:
        root = Leaf(module[1], module[1], 0, None, None, [], next(regions))
        found = leaves(module, base, root, keys, pick_items)
        for slot, leaf in sorted(found, key=lambda pair: pair[1].region):
            slots[slot].append(leaf)
    return slots


def byte_range(offset, width):
    return f"byte {offset}" if width == 1 else f"bytes {offset}-{offset + width - 1}"


def report(slots, writes, keys):
    out, contested, last, changes, stray_bytes, warnings = [], set(), {}, 0, 0, 0
    for line, (slot, old, new) in enumerate(writes, 1):
        name = slot if slot < 2**32 else f"0x{slot:064x}"
        out.append(f"line {line}: slot {name}" + (", no change" if old == new else ""))
        modules = sorted({leaf.module for leaf in slots[slot]})
        if len(modules) > 1:
            contested.add(slot)
            out.append("  !! contested: claimed by " + " and ".join(modules))
        elif len({leaf.region for leaf in slots[slot]}) > 1:
            contested.add(slot)
            out.append(f"  !! contested: variables of {modules[0]} collide here")

        stray = {at for at in range(32) if ((old ^ new) >> 8 * at) % 256}
        for leaf in slots[slot]:
            if not leaf.scalar:
                if slot in contested:
                    out.append(f"  {leaf.name}: a map, which reserves this slot")
                continue
            stray -= set(range(leaf.offset, leaf.offset + leaf.scalar[2]))
            was, now = (show_value(leaf.scalar, n >> 8 * leaf.offset, keys) for n in (old, new))
            where = f"({leaf.scalar[1]}, {byte_range(leaf.offset, leaf.scalar[2])})"
            if was != now:
                changes += 1
                out.append(f"  {leaf.name}: {was} -> {now}  {where}")
                own = [f"item {index} is past the end: the array's length is at most {max(lengths)}"
                       for array, index in leaf.indexes
                       if (lengths := lengths_around(array, writes, line - 1))
                       and index >= max(lengths)]
                if leaf.name.endswith(".length") and int(now) - int(was) >= 2**31:
                    own.append("the length may have underflowed")
                if leaf.scalar[1] == "bool" and now not in ["false", "true"]:
                    own.append("a bool can only be 0 or 1")
                warnings += len(own)
                out += [f"    !! {warning}" for warning in own]
            elif slot in contested:
                out.append(f"  {leaf.name}: unchanged at {now}  {where}")

        stray_bytes += len(stray)
        for start in sorted(at for at in stray if at - 1 not in stray):
            width = next(n for n in range(1, 33) if start + n not in stray)
            was, now = (show(("scalar", "bytes", width), n >> 8 * start, {}) for n in (old, new))
            out.append(f"  ?? unexplained {byte_range(start, width)}: {was} -> {now}")
        if slot in last and last[slot][1] != old:
            warnings += 1
            out.append(f"  !! the old value isn't what line {last[slot][0]} left in this slot")
        last[slot] = (line, new)

    counts = [(len(writes), "write"), (changes, "named change"), (stray_bytes, "unexplained byte"),
              (len(contested), "contested slot"), (warnings, "warning")]
    out.append(", ".join(f"{n} {noun}{'' if n == 1 else 's'}" for n, noun in counts))
    return out, int(bool(stray_bytes or contested or warnings))


def fold(plain, names):
    """Folds the lines of a plain report. `names` are in declared order."""
    out, counts = [], dict.fromkeys(names, 0)
    for paragraph in re.split(r"\n(?=line )", "\n".join(plain[:-1])):
        heading, *body = paragraph.splitlines()
        kept = []
        for line, below in itertools.zip_longest(body, body[1:], fillvalue=""):
            change = re.match(r"  (\w+\.\w+)\S*: .* -> ", line)
            if (change and change[1] in counts
                    and not below.startswith("    !!") and "!! contested" not in paragraph):
                counts[change[1]] += 1
            else:
                kept.append(line)
        if kept or not body:
            out += [heading, *kept]
    return out + [f"folded {name}: {n:,} change{'' if n == 1 else 's'}"
                  for name, n in counts.items() if n] + plain[-1:]


def derived(of, slot, name, keys, reach):
    """Yields the name, first slot and type of each entry, and each array's items, that's searched
    with no writes. The type of an array's items is ("items", item)."""
    slot %= WORD
    if of[0] == "map":
        for key in keys_for(of[1], keys):
            entry, first = f"{name}[{show(of[1], key, keys)}]", stir(stir(slot, 2) ^ key, 3)
            yield entry, first, of[2]
            yield from derived(of[2], first, entry, keys, reach)
    elif of[0] == "growing":
        first = stir(slot, 1)
        yield name, first, ("items", of[1])
        offsets, slots = item_pattern(of[1])
        for i in searched_items(slot, of[1], keys, [], reach):
            item = first + i // len(offsets) * slots
            yield from derived(of[1], item, f"{name}[{i}]", keys, reach)
    else:
        for (part, each), (distance, _) in zip(parts(of), pack([p for _, p in parts(of)])[0]):
            yield from derived(each, slot + distance, name + part, keys, reach)


def variables(modules):
    """Yields each declared variable's module, name and slots."""
    for base, (_, module, fields) in modules:
        for (name, each), (distance, _) in zip(fields, pack([each for _, each in fields])[0]):
            yield module, name, [(base + distance + n) % WORD for n in range(pack([each])[1])]


def rivals(modules, keys, reach):
    """Returns what `layout` names under each declared variable."""
    declared, named = list(variables(modules)), {}
    for module, name, slots in declared:
        named[module, name] = [f"{other}.{rival}" for other, rival, theirs in declared
                               if other != module and set(slots) & set(theirs)]
    for base, shape in modules:
        for rival, first, of in derived(shape, base, shape[1], keys, reach):
            offsets, size = item_pattern(of[1]) if of[0] == "items" else (None, pack([of])[1])
            for module, name, slots in declared:
                distance = min((slot - first) % WORD for slot in slots)
                if not offsets and distance < size:
                    named[module, name].append(rival)
                elif offsets and (index := distance // size * len(offsets)) < MAX_ITEMS:
                    named[module, name].append(f"{rival}[{index}]")
    return named


def fitting_entries(slot, maps, written):
    """Returns each key that fits `slot`, with the maps that it fits through."""
    near = [n for n in range(-255, 256) if (slot + n) % WORD in written]
    fits = collections.defaultdict(list)
    for map_slot, leaf, size in maps:
        for distance in range(size if size <= 256 else 0):
            key = forge(map_slot, (slot - distance) % WORD)
            if (key in keys_for(leaf.key_type, [key])
                    and (leaf.key_type[2] <= 20 or keys_for(("scalar", "i64", 8), [key]))
                    and all(0 <= distance + n < size for n in near)):
                fits[key].append(leaf)
    return fits


def find_keys(modules, listed, writes, reach):
    """Returns the lines that `keys` prints, and the keys that are known at the end."""
    def search(keys):
        return storage(modules, keys,
                       lambda slot, item: searched_items(slot, item, keys, writes, reach))

    first_lines, known, out = {}, dict(listed), []
    for line, (slot, _, _) in enumerate(writes, 1):
        first_lines.setdefault(slot, line)
    slots = search(known)
    while True:
        maps = [(slot, leaf, pack([leaf.entry])[1])
                for slot, here in slots.items() for leaf in here if leaf.key_type]
        fits = {slot: fitting_entries(slot, maps, first_lines)
                for slot in first_lines if not slots.get(slot)}
        found = {}
        for slot, keys in fits.items():
            if len(keys) == 1:
                found.setdefault(*keys, slot)
        if not found:
            return out + [f"# ?? line {first_lines[slot]}: "
                          + (f"{len(keys)} keys fit" if keys else "no key fits")
                          for slot, keys in fits.items()], known

        known.update(dict.fromkeys(found))
        slots = search(known)
        for key, slot in found.items():
            entries = {f"{leaf.name}[{(text := show(leaf.key_type, key, known))}]": text
                       for leaf in fits[slot][key]}
            entry = next(name for claim in slots[slot] for name in entries
                         if claim.name.startswith(name))
            out.append(f"{entries[entry]}  # line {first_lines[slot]}: {entry}")


def random_type(depth, declarations, kinds):
    """Returns a type and its spelling, and declares any struct in it."""
    kind = random.choice(["scalar"] * 3 + (kinds if depth else []))
    if kind == "scalar":
        scalar = random.choice(SCALARS)
        return scalar, scalar[1]
    if kind == "struct":
        fields, body = random_fields(depth - 1, declarations, kinds)
        name = f"S{len(declarations)}"
        declarations.append(f"struct {name} {body}")
        return ("struct", name, fields), name
    inner, text = random_type(depth - 1, declarations, kinds)
    if kind == "fixed":
        count = random.randint(1, 4)
        return ("fixed", inner, count), f"[{text}; {count}]"
    if kind == "growing":
        return ("growing", inner), f"[{text}]"
    key = ADDRESS if kind == "address map" else random.choice(SCALARS)
    return ("map", key, inner), f"map<{key[1]}, {text}>"


def random_fields(depth, declarations, kinds):
    fields = [(f"f{i}", random_type(depth, declarations, kinds))
              for i in range(random.randint(1, 5))]
    body = ", ".join(f"{name}: {text}" for name, (_, text) in fields)
    return [(name, each) for name, (each, _) in fields], "{ " + body + " }"


def forge_collisions(slots):
    """Returns a few keys that put an entry on, or just below, a slot in use, and those slots."""
    maps = [slot for slot, here in slots.items()
            if any(leaf.key_type and leaf.key_type[2] == 32 for leaf in here)]
    targets = random.choices(list(slots), k=2) if maps else []
    return [forge(random.choice(maps), (slot - random.choice([0, 0, 1])) % WORD)
            for slot in targets], targets


def check_names(lines):
    """Each name in a report has to lead `locate` to the slot, type and bytes that it's shown at."""
    places = {}
    for line in lines:
        if heading := re.match(r"line \d+: slot (\w+)", line):
            slot = heading[1]
        elif value := re.fullmatch(r"  (\S+): .*  \((\w+), (.*)\)", line):
            places[value[1]] = f"{value[2]} at slot {slot}, {value[3]}"
        elif root := re.match(r"  (\S+): a map", line):
            places[root[1]] = f"map<.*> at slot {slot}"
    if not places:
        return

    command = [PROGRAM, "locate", "layout", "-k", "keys", *places]
    located = subprocess.run(command, capture_output=True, text=True)
    answers = located.stdout.splitlines()
    assert (located.returncode, len(answers)) == (0, len(places)), located.stderr
    for (name, place), answer in zip(places.items(), answers):
        assert re.fullmatch(f"{re.escape(name)}: {place}", answer), (name, place, answer)


def random_modules(names, bases, declarations, kinds=KINDS):
    modules = []
    for name in names:
        fields, body = random_fields(3, declarations, kinds)
        base = random.choice(bases)
        declarations.append(f"module {name} at {base} {body}")
        modules.append((base, ("struct", name, fields)))
    return modules


def random_keys(forged):
    return {key: random.choice([None, f"key{n}" if key else "zero"])
            for n, key in enumerate(random.sample(KEYS, 4) + forged)}


def save_keys(known):
    save("keys", [*map(hex, known), *(f"{name} = {key}" if name else str(key)
                                      for key, name in known.items())])


def run(reach, *arguments, last_keys=()):
    command = [PROGRAM, *arguments, "-k", "keys", *last_keys, "--reach", str(reach)]
    return subprocess.run(command, capture_output=True, text=True)


def compare(seed, declarations, actual, lines, expected, exit_code):
    if (lines, actual.returncode, actual.stderr) != (expected, exit_code, ""):
        sys.exit("\n".join([f"seed {seed} exited with {actual.returncode}: {actual.stderr}",
                            *declarations, *difflib.unified_diff(expected, lines, lineterm="")]))


def check_folding(seed, declarations, modules, reach, plain, *options):
    """Folds some variables out of the run `plain`, and returns that report."""
    names = [f"{module}.{name}" for module, name, _ in variables(modules) if random.random() < 0.6]
    given = names + names[:1]
    random.shuffle(given)
    actual = run(reach, "explain", "layout", "writes", *options,
                 *(word for name in given for word in ["--fold", name]))
    compare(seed, declarations, actual, actual.stdout.splitlines(),
            fold(plain.stdout.splitlines(), names), plain.returncode)
    return actual.stdout


def check_report(seed):
    """Returns the report, and then a folded one."""
    random.seed(seed)
    declarations = []
    modules = random_modules("ABC"[:random.randint(1, 3)], BASES, declarations)

    # The contract uses every key and items far and near, and the auditor searches only some.
    used = storage(modules, dict.fromkeys(KEYS), lambda *_: random.sample(INDEXES, 8))
    forged, collisions = forge_collisions(used)
    known = random_keys(forged)
    values, writes = {}, []
    for slot in random.choices(list(used) + [7, 2**100], k=40) + collisions:
        old = random.choice([0, 2, random.getrandbits(256), random.choice(KEYS)]
                            + [values.get(slot, 1)] * 6)
        flips = [random.randrange(256) << 8 * random.randrange(32) for _ in range(2)]
        values[slot] = old ^ random.choice([0, 1, random.getrandbits(256), flips[0] | flips[1]])
        writes.append((slot, old, values[slot]))
        arrays = [array for leaf in used.get(slot, []) for array, _ in leaf.indexes]
        while arrays and random.random() < 0.3:
            writes.append((random.choice(arrays), *random.choices(LENGTHS, k=2)))

    save("layout", declarations)
    save_keys(known)
    save("writes", (f"{s:#x} {old} {new:#x}" for s, old, new in writes))
    reach = random.choice([0, 3, 8, 8])
    actual = run(reach, "explain", "layout", "writes")
    searched = storage(modules, known,
                       lambda slot, item: searched_items(slot, item, known, writes, reach))
    expected, exit_code = report(searched, writes, known)
    compare(seed, declarations, actual, actual.stdout.splitlines(), expected, exit_code)
    check_names(expected)
    return actual.stdout + check_folding(seed, declarations, modules, reach, actual)


def check_listing(seed):
    """Returns the listing."""
    random.seed(seed)
    declarations = []
    modules = random_modules("AB"[:random.randint(1, 2)], BASES, declarations)

    # Two more modules lie on, or just beside, slots that those use. Only some are searched.
    used = storage(modules, dict.fromkeys(KEYS), lambda *_: [0, 2, 3, 7, 8, 200, MAX_ITEMS - 1])
    bases = [(slot + random.randint(-4, 1)) % WORD for slot in random.choices(list(used), k=2)]
    modules += random_modules("CD", bases, declarations)
    known = random_keys(forge_collisions(storage(modules, {}, lambda *_: []))[0])
    save("layout", declarations)
    save_keys(known)
    reach = random.choice([0, 3, 8, 8])

    named, expected = rivals(modules, known, reach), []
    for _, (_, module, fields) in modules:
        expected.append(f"module {module}")
        for name, _ in fields:
            expected.append(f"  {name}")
            expected += [f"    !! shares a slot with {rival}" for rival in named[module, name]]
    actual = run(reach, "layout", "layout")
    lines = [line.split(":")[0] for line in actual.stdout.splitlines()]
    compare(seed, declarations, actual, lines, expected, int(any(named.values())))

    def is_contested(slot):
        save("writes", [f"{slot} 0 0"])
        return "!! contested" in run(reach, "explain", "layout", "writes").stdout

    for module, name, slots in random.sample(list(variables(modules)), 3):
        assert bool(named[module, name]) == any(map(is_contested, slots)), (seed, module, name)
    return actual.stdout


def claims_in(report_text):
    """The claims and contests that a report shows, each with its write's line."""
    paragraphs = re.split(r"^line ", report_text, flags=re.M)[1:]
    return {(at, name) for at, paragraph in enumerate(paragraphs)
            for name in re.findall(r"^  (!! contested|\S+):", paragraph, flags=re.M)}


def check_keys(seed):
    """Returns the keys file, and then the report."""
    random.seed(seed)
    declarations = []
    kinds = KINDS + ["map", "address map"] * 2 + ["struct"]
    modules = random_modules("AB", BASES, declarations, kinds)

    # Writes come in runs, as an entry's do. Some have a neighbor just inside or outside 256.
    keys = random.sample(KEYS + [7, 500, 2**63 - 1, 2**63, 0xB0B << 140], 5)
    used = storage(modules, dict.fromkeys(keys), lambda *_: [0, 7, 200, 500])
    slots = []
    for slot in random.choices(list(used), k=16):
        run_length = random.choice([1, 2, 9])
        slots += [slot + n for n in range(-run_length + 1, run_length) if slot + n in used]
        if random.random() < 0.15:
            slots.append((slot + random.choice([-256, -255, -1, 1, 255, 256])) % WORD)
    slots += random.choices(slots, k=3)
    random.shuffle(slots)
    writes = [(slot, 0, random.choice([0, 1, WORD - 1])) for slot in slots]

    # A forged key can claim a written slot from a map that only a later round reaches.
    wide_maps = [slot for slot, here in used.items()
                 if any(leaf.key_type and leaf.key_type[2] == 32 for leaf in here)]
    forged = [forge(slot, random.choice(slots))
              for slot in random.sample(wide_maps, min(len(wide_maps), 2))]
    listed = {key: random.choice([None, f"key{n}"])
              for n, key in enumerate(random.sample(keys, random.randint(0, 2)) + forged)}
    save("layout", declarations)
    save_keys(listed)
    save("writes", (f"{slot} {old} {new}" for slot, old, new in writes))
    reach = random.choice([0, 1, 8])

    expected, known = find_keys(modules, listed, writes, reach)
    found = run(reach, "keys", "layout", "writes")
    exit_code = int(any("??" in line for line in expected))
    compare(seed, declarations, found, found.stdout.splitlines(), expected, exit_code)

    searched = storage(modules, known,
                       lambda slot, item: searched_items(slot, item, known, writes, reach))
    in_one_step = run(reach, "explain", "layout", "writes", "--find-keys")
    compare(seed, declarations, in_one_step, in_one_step.stdout.splitlines(),
            *report(searched, writes, known))

    plain = run(reach, "explain", "layout", "writes")
    assert claims_in(plain.stdout) <= claims_in(in_one_step.stdout), seed
    save("found", [found.stdout])
    in_two_steps = run(reach, "explain", "layout", "writes", last_keys=["-k", "found"])
    compare(seed, declarations, in_two_steps, in_two_steps.stdout.splitlines(),
            in_one_step.stdout.splitlines(), in_one_step.returncode)
    check_folding(seed, declarations, modules, reach, in_one_step, "--find-keys")
    return found.stdout + in_one_step.stdout


# Each of these is rare, so make sure that the contracts still draw it.
RARE_IN_REPORTS = {
    "a collision within a module": r"collide here",
    "a collision with a map's own slot": r"collide here\n.*: a map, which",
    "the last item of an array": r"\[4294967295\]",
    "an entry or an item inside an item near an array's end": r"\[49\d\].*\[",
    "a named key": r"\[key\d\]",
    "a named value": r" key\d ",
    "a zero address, with zero named elsewhere": r"\A(?=(?s:.*)zero)(?s:.*) 0x0{40} .*\(address",
    "bytes that are shown by zero's name": r" zero .*\(bytes",
    "a contest on a folded variable":
        r"contested: .*\n  (\w+\.\w+)\b.* -> .*\n(\D.*\n)*folded \1:",
    "a folded variable's item that's past the end":
        r"\n  (\w+\.\w+)\b.*\n    !! item .*\n(\D.*\n)*folded \1:",
    "a folded variable's length that may have underflowed":
        r"\n  (\w+\.\w+)\b.*\n    !! the length .*\n(\D.*\n)*folded \1:",
    "a folded variable's impossible bool":
        r"\n  (\w+\.\w+)\b.*\n    !! a bool .*\n(\D.*\n)*folded \1:",
    "an impossible bool that's past the end": r"!! item .*\n    !! a bool",
    "an impossible bool on a contested slot": r"contested: .*\n(  .*\n)*    !! a bool",
    "an impossible bool that's unchanged": r"unchanged at invalid",
    "a length with both warnings": r"!! item .*\n    !! the length",
    "an item that's past the end of an array that's longer at another time":
        r"\n  (\S+)\[\d{1,3}\]\S*: .*\n    !! item (?s:.*)\n  \1\.length: .*4294967295",
}

RARE_IN_LISTINGS = {
    "an entry on a variable of its own module": r"module (\w)\n(  .*\n)*.* with \1\.",
    "an entry or an item inside another": r"with .*\].*\[",
    "an item far into an array": r"with .*\[\d{10}\]\n",
    "a named key": r"\[key\d\]",
    "two entries or items on one variable": r"\]\n.* with .*\]\n",
    "an entry or an item on a variable of several slots": r"at slots .*\n.* with .*\]\n",
}

RARE_IN_KEYS = {
    "a key that's found under an earlier one": r"(?m)^(\S+)  #(?s:.*)^\S+  # .*\[\1\].*\[",
    "a key that's found under a named one": r"# line .*\[key\d\]",
    "a negative key": r"(?m)^-\d+  #",
    "a wide type's key": r"(?m)^0x\w{62,}  #",
    "several keys that fit": r"\d keys fit",
    "no slot left": r"\A(\S+  # .*\n)+line",
    "a contest on a found key's entry": r"(?m)^\S+  # line \d+: (.*)\n(?s:.*)contested.*\n  \1",
}

for check, seeds, rare in [(check_report, 600, RARE_IN_REPORTS),
                           (check_listing, 400, RARE_IN_LISTINGS),
                           (check_keys, 600, RARE_IN_KEYS)]:
    outputs = [check(seed) for seed in range(seeds)]
    for case, pattern in rare.items():
        count = sum(bool(re.search(pattern, text)) for text in outputs)
        assert count >= 10, f"{check.__name__} drew {case} only {count} times"
