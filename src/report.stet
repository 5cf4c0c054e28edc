// Writes the report: a paragraph for each write, in their order, and then the totals.
import ./attribution { ByteRun, Claim, Explanation }
import ./keys { Keys }
import ./layout { Layout }
import ./search
import ./word
import ./writes { Write }
import ./written { WrittenSlots }

pub data Totals {
  writes: Int = 0,
  changes: Int = 0,
  unexplained_bytes: Int = 0,
  contested_slots: Int = 0,
}

pub fn Totals.needs_attention(self) -> Bool { @unexplained_bytes > 0 or @contested_slots > 0 }

fn Totals.summary(self) -> Text {
  counts = [
    @writes.with_noun("write", "writes"),
    @changes.with_noun("named change", "named changes"),
    @unexplained_bytes.with_noun("unexplained byte", "unexplained bytes"),
    @contested_slots.with_noun("contested slot", "contested slots"),
  ]

  counts.join(", ") + "\n"
}

type Reporter {
  declared: read Layout,
  known: read Keys,
  totals: Totals = Totals {},
  out: Text = "",
}

// Passes the report to `print`, a piece at a time.
pub fn explain<E>(
  declared: Layout,
  known: Keys,
  all: [Write],
  reach: search.Reach,
  print: fn([u8]) fails E,
) -> Totals {
  written = WrittenSlots(all)
  found = search.run(declared, known, written, reach)
  var reporter = Reporter { declared, known }
  var was_written = List.filled(written.slots.size, false)
  for at, write in all {
    index = written.slot_of_write[at]
    claims = found.claims_on(index, write.slot, declared)
    explanation = attribution.explain(write, claims)
    reporter.add_write(write, claims, explanation)
    if explanation.is_contested and not was_written[index] { reporter.totals.contested_slots += 1 }
    was_written[index] = true

    print(reporter.out)
    reporter.out.clear()
  }

  print(reporter.totals.summary())
  reporter.totals
}

fn Reporter.add_write(edit self, write: Write, claims: [Claim], explanation: Explanation) {
  @totals.writes += 1
  @out.add("line {write.line_number}: slot ")
  write.slot.add_as_slot(edit @out)
  @out.add(if write.before == write.after { ", no change\n" } else { "\n" })

  if explanation.is_contested { @add_contest(claims) }
  for found in explanation.findings { @add_claim(write, claims[found.index], found.is_changed) }
  for run in explanation.unexplained { @add_unexplained(write, run) }
}

fn Reporter.add_contest(edit self, claims: [Claim]) {
  var modules = claims.map(owner => @declared.modules[owner.route.module].name())
  modules.dedup()
  if modules.size == 1 {
    @out.add("  !! contested: variables of {modules[0]} collide here\n")
  } else {
    @out.add("  !! contested: claimed by {modules.join(" and ")}\n")
  }
}

fn Reporter.add_claim(edit self, write: Write, owner: Claim, is_changed: Bool) {
  @out.add("  ")
  owner.route.add_name(@declared, @known, edit @out)
  scalar = owner.scalar() else return @out.add(": a map, which reserves this slot\n")

  @out.add(if owner.role is :array_length { ".length: " } else { ": " })
  if is_changed {
    @totals.changes += 1
    @known.add_value(scalar, write.before.field(owner.offset, scalar.width), edit @out)
    @out.add(" -> ")
  } else {
    @out.add("unchanged at ")
  }

  @known.add_value(scalar, write.after.field(owner.offset, scalar.width), edit @out)
  @out.add("  ({scalar.name()}, {word.byte_range(owner.offset, scalar.width)})\n")
}

fn Reporter.add_unexplained(edit self, write: Write, run: ByteRun) {
  @totals.unexplained_bytes += run.width
  @out.add("  ?? unexplained {word.byte_range(run.offset, run.width)}: ")
  write.before.field(run.offset, run.width).add_hex(run.width, edit @out)
  @out.add(" -> ")
  write.after.field(run.offset, run.width).add_hex(run.width, edit @out)
  @out.add("\n")
}
