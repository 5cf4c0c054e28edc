// Writes the report: a paragraph for each write, in their order, and then the totals.
// Changes to folded variables are counted above the totals, and left out of the paragraphs.
import ./attribution { ByteRun, Claim, Explanation }
import ./folding { Folds }
import ./keys { Keys }
import ./layout { Layout }
import ./routes { Route }
import ./search
import ./shapes { Scalar }
import ./warnings { Discontinuity }
import ./word { ByteIndex }
import ./writes { Write }
import ./written { WrittenSlots }

pub data Totals {
  writes: Int = 0,
  changes: Int = 0,
  unexplained_bytes: Int = 0,
  contested_slots: Int = 0,
  warnings: Int = 0,
}

pub fn Totals.needs_attention(self) -> Bool {
  @unexplained_bytes > 0 or @contested_slots > 0 or @warnings > 0
}

fn Totals.summary(self) -> Text {
  counts = [
    @writes.with_noun("write", "writes"),
    @changes.with_noun("named change", "named changes"),
    @unexplained_bytes.with_noun("unexplained byte", "unexplained bytes"),
    @contested_slots.with_noun("contested slot", "contested slots"),
    @warnings.with_noun("warning", "warnings"),
  ]

  counts.join(", ") + "\n"
}

type Reporter {
  declared: read Layout,
  known: read Keys,
  written: read WrittenSlots,
  write_warnings: List<Discontinuity?>,
  folds: Folds,
  totals: Totals = Totals {},
  contested_slots: Set<Int> = Set(),  // By their indexes among the written slots.

  // The paragraph for one write. Its heading is made last, once it's known to be needed.
  heading: Text = "",
  body: Text = "",
}

spec fn has_marked_line() -> Bool {
  Reporter.add_contest called or Reporter.add_unexplained called or Reporter.add_warning called
}

spec fn printed_changes() -> Int { Reporter.add_claim(is_changed: true).calls.size }

// The named changes that no `folded` line counts.
spec fn Reporter.unfolded_changes(self) -> Int { @totals.changes - @folds.changes() }

// Passes the report to `print`, a piece at a time.
pub fn explain<E>(
  declared: Layout,
  known: Keys,
  all: [Write],
  reach: search.Reach,
  take folds: Folds,
  print: fn([u8]) fails E,
) -> Totals {
  proved require folds.changes() == 0

  // Each write is explained with every variable that's in scope at its slot, and no other slot's.
  spec scope = search.Scope { known, writes: all, reach }
  claim before Reporter.add_write(writer, write, position, claims, explanation) {
    writer.written.writes == all
      and position == Reporter.add_write.calls.size
      and write == all.get(position)
      and explanation == attribution.explain(write, claims)
      and (every owner in claims { owner.route.locate(declared)?.slot == write.slot })
      and every route: Route {
        if scope.has(route, write.slot, declared) {
          any owner in claims { owner.route == route }
        }
      }
  }

  claim if succeeds { Reporter.add_write.calls.size == all.size }

  // The totals call for attention just when a line is marked, however long the report is.
  claim if succeeds { result.needs_attention() == has_marked_line() }

  // The printed changes and those in the `folded` lines add up to the named changes.
  claim if succeeds {
    any Folds.summary(counted) returned _ {
      printed_changes() + counted.changes() == result.changes
    }
  }

  written = WrittenSlots(all)
  hits = search.run(declared, known, written, reach)
  write_warnings = warnings.for_writes(written)
  var reporter = Reporter { declared, known, written, write_warnings, folds }
  for at, write in all {
    invariant (reporter.totals.contested_slots > 0) == (Reporter.add_contest called)
    invariant (reporter.totals.unexplained_bytes > 0) == (Reporter.add_unexplained called)
    invariant reporter.totals.unexplained_bytes >= 0
    invariant reporter.totals.warnings == Reporter.add_warning.calls.size
    invariant reporter.unfolded_changes() == printed_changes()

    claims = hits.claims_on(written.slot_of_write[at], write.slot, declared)
    reporter.add_write(write, at, claims, attribution.explain(write, claims))
    reporter.print_paragraph(write, print)
  }

  print(reporter.folds.summary())
  print(reporter.totals.summary())
  reporter.totals
}

fn Reporter.print_paragraph<E>(edit self, write: Write, print: fn([u8]) fails E) {
  // Every changed byte gets a line unless it's folded, so a write that has changes and no body
  // had them all folded. One that changed nothing keeps its heading, which says so.
  has_changes = write.before != write.after
  is_folded_away = has_changes and @body.is_empty()
  if is_folded_away { return }

  @heading.add("line {write.line_number}: slot ")
  write.slot.add_as_slot(edit @heading)
  @heading.add(if has_changes { "\n" } else { ", no change\n" })
  print(@heading)
  print(@body)
  @heading.clear()
  @body.clear()
}

fn Reporter.add_write(edit self, write: Write, at: Int, claims: [Claim], explanation: Explanation) {
  // Every mention and every unexplained run is reported, once and in order.
  claim (Reporter.add_contest called) == explanation.is_contested
  claim never uses Reporter.add_claim except [Reporter.show_or_fold]
  claim Reporter.show_or_fold.calls.size == explanation.mentions.size
  claim before Reporter.show_or_fold(_, shown, position, owner, is_changed, is_contested) {
    explanation.mentions.get(Reporter.show_or_fold.calls.size) is some(each)
      and shown == write
      and position == at
      and owner == claims.get(each.index)
      and is_changed == each.is_changed
      and is_contested == explanation.is_contested
  }

  claim Reporter.add_unexplained.calls.size == explanation.unexplained.size
  claim before Reporter.add_unexplained(_, shown, run) {
    shown == write and run == explanation.unexplained.get(Reporter.add_unexplained.calls.size)
  }

  claim (@totals.contested_slots > 0)
    == (old @totals.contested_slots > 0 or explanation.is_contested)

  // Every warning is counted, and just the unexplained runs add to the unexplained bytes.
  claim @totals.warnings == old @totals.warnings + Reporter.add_warning.calls.size
  claim explanation.unexplained.size
    <= @totals.unexplained_bytes - old @totals.unexplained_bytes
    <= explanation.unexplained.size * word.word_bytes

  claim @unfolded_changes() == (old self).unfolded_changes() + printed_changes()

  @totals.writes += 1
  if explanation.is_contested { @add_contest(@written.slot_of_write[at], claims) }
  for each in explanation.mentions {
    @show_or_fold(write, at, claims[each.index], each.is_changed, explanation.is_contested)
  }

  for run in explanation.unexplained { @add_unexplained(write, run) }
  if @write_warnings[at] is some(warning) { @add_warning(warning.line()) }
}

fn Reporter.add_contest(edit self, slot_index: Int, claims: [Claim]) {
  @contested_slots.add(slot_index)
  @totals.contested_slots = @contested_slots.size

  var modules = claims.map(owner => @declared.modules[owner.route.module].name())
  modules.dedup()
  if modules.size == 1 {
    @body.add("  !! contested: variables of {modules[0]} collide here\n")
  } else {
    @body.add("  !! contested: claimed by {modules.join(" and ")}\n")
  }
}

fn Reporter.show_or_fold(
  edit self,
  write: Write,
  at: Int,
  owner: Claim,
  is_changed: Bool,
  is_contested: Bool,
) {
  // A mention gets its line, once, just when it isn't counted as folded.
  claim Reporter.add_claim.calls.size == if Folds.absorb returned true { 0 } else { 1 }
  claim before Reporter.add_claim(_, shown, shown_owner, shows_change) {
    shown == write and shown_owner == owner and shows_change == is_changed
  }

  claim @unfolded_changes() == (old self).unfolded_changes() + printed_changes()

  // Folding never hides a competing claim, a change with a warning, or another variable.
  spec due = if is_changed {
    warnings.for_change(owner, write, at, old @declared, old @written).size
  } else {
    0
  }

  claim (Reporter.add_claim called)
    == (is_contested or not is_changed or due > 0 or not (old @folds).covers(owner.route))

  // What it adds to the totals doesn't depend on the folds.
  claim @totals == Totals {
    ..old @totals,
    changes: old @totals.changes + if is_changed { 1 } else { 0 },
    warnings: old @totals.warnings + due,
  }

  claim @totals.warnings == old @totals.warnings + Reporter.add_warning.calls.size

  if not is_changed { return @add_claim(write, owner, is_changed) }

  @totals.changes += 1
  own_warnings = warnings.for_change(owner, write, at, @declared, @written)

  // Competing claims are all shown, so a contested slot is never folded.
  is_routine = not is_contested and own_warnings.is_empty()
  if is_routine and @folds.absorb(owner.route) { return }

  @add_claim(write, owner, is_changed)
  for warning in own_warnings { @add_warning(warning.line()) }
}

// This runs for nearly every line, and a call would cost a long report about 1%.
inline fn Reporter.add_claim(edit self, write: Write, owner: Claim, is_changed: Bool) {
  claim Route.add_name called and (Reporter.add_values called) == (owner.role is not :map_root)
  claim before Route.add_name(route, _, _, _) { route == owner.route }
  claim before Reporter.add_values(_, shown, offset, scalar, shows_change) {
    shown == write
      and offset == owner.offset
      and scalar == owner.scalar()
      and shows_change == is_changed
  }

  claim @totals == old @totals

  @body.add("  ")
  owner.route.add_name(@declared, @known, edit @body)
  scalar = owner.scalar() else return @body.add(": a map, which reserves this slot\n")

  if owner.role is :array_length { @body.add(routes.length_suffix) }
  @body.add(": ")
  @add_values(write, owner.offset, scalar, is_changed)
  @body.add("  ({scalar.name()}, {word.byte_range(owner.offset, scalar.width)})\n")
}

fn Reporter.add_values(
  edit self,
  write: Write,
  offset: ByteIndex,
  scalar: Scalar,
  is_changed: Bool,
) {
  require offset + scalar.width <= word.word_bytes

  // The old and new values are those of the variable's own bytes, before and after the write.
  spec was =
    (old @known).value_text(scalar.kind, write.before.bytes()[offset..offset + scalar.width])
  spec now =
    (old @known).value_text(scalar.kind, write.after.bytes()[offset..offset + scalar.width])
  claim @body == old @body + if is_changed { was + " -> " + now } else { "unchanged at " + now }

  if is_changed {
    @known.format_value(scalar, write.before.field(offset, scalar.width), edit @body)
    @body.add(" -> ")
  } else {
    @body.add("unchanged at ")
  }

  @known.format_value(scalar, write.after.field(offset, scalar.width), edit @body)
}

fn Reporter.add_warning(edit self, line: Str) {
  @totals.warnings += 1
  @body.add(line)
}

fn Reporter.add_unexplained(edit self, write: Write, run: ByteRun) {
  @totals.unexplained_bytes += run.width
  @body.add("  ?? unexplained {word.byte_range(run.offset, run.width)}: ")
  write.before.field(run.offset, run.width).add_hex(run.width, edit @body)
  @body.add(" -> ")
  write.after.field(run.offset, run.width).add_hex(run.width, edit @body)
  @body.add("\n")
}
