// Decides what a write changed, given every claim on its slot.
import ./layout { Layout }
import ./routes { Route }
import ./shapes { Scalar }
import ./word { ByteIndex, Width, Word, word_bytes }
import ./writes { Write }

// A map stores nothing in its own slot, but it still keeps that slot to itself.
pub type Role = value(Scalar) | array_length | map_root

// Only `derive` makes one, so a search can't name a slot that the name doesn't lead to.
pub type Claim {
  pub readonly route: Route,
  pub readonly offset: ByteIndex,
  pub readonly role: Role,
}

// Works the route out from its module's base, and returns none unless it ends at `slot`.
pub fn Claim.derive(take route: Route, declared: Layout, slot: Word) -> Claim? {
  claim if result is some(made) {
    made.route.locate(declared) is some(place)
      and place.slot == slot
      and place.offset == made.offset
  }

  place = try route.locate(declared)
  if place.slot != slot { return none }
  role: Role = match place.shape.form {
    :scalar(scalar) => :value(scalar)
    :growing_array(_) => :array_length
    :mapping(_, _) => :map_root
    :record(_) | :fixed_array(_) => return none
  }

  Claim { route, offset: place.offset, role }
}

// The type of what's stored in the claimed bytes.
pub fn Claim.scalar(self) -> Scalar? {
  match @role {
    :value(scalar) => scalar
    :array_length => shapes.array_length
    :map_root => none
  }
}

fn Claim.stored_end(self) -> Int { @offset + (@scalar()?.width else 0) }

fn Claim.reserved_end(self) -> Int {
  if @role is :value(scalar) { @offset + scalar.width } else { word_bytes }
}

// Packed neighbors in one module don't compete. Anything else that shares a slot does.
fn Claim.competes_with(self, other: Claim) -> Bool {
  @route.module != other.route.module
    or (@offset < other.reserved_end() and other.offset < @reserved_end())
}

// `index` is a position in the list of claims.
pub data Finding { index: Int, is_changed: Bool }
pub data ByteRun { offset: ByteIndex, width: Width } where offset + width <= word_bytes
pub data Explanation { is_contested: Bool, findings: List<Finding>, unexplained: List<ByteRun> }

spec fn Claim.stores(self, at: Int) -> Bool {
  match @role {
    :value(scalar) => @offset <= at < @offset + scalar.width
    :array_length => @offset <= at < @offset + 4
    :map_root => false
  }
}

spec fn ByteRun.has(self, at: Int) -> Bool { @offset <= at < @offset + @width }

spec fn is_touched(owner: Claim, write: Write) -> Bool {
  any at in 0..32 { owner.stores(at) and write.changes(at) }
}

spec fn is_stray(at: ByteIndex, write: Write, claims: [Claim]) -> Bool {
  write.changes(at) and every owner in claims { not owner.stores(at) }
}

pub fn explain(write: Write, claims: [Claim]) -> Explanation {
  // Every changed byte is assigned to a variable or listed as unexplained.
  claim every at in 0..32 {
    if write.changes(at) {
      (any run in result.unexplained { run.has(at) })
        or any found in result.findings { found.is_changed and claims[found.index].stores(at) }
    }
  }

  // A byte is only unexplained if it changed and nothing claims it.
  claim every run in result.unexplained {
    every at in 0..32 {
      if run.has(at) { is_stray(at, write, claims) }
    }
  }

  // A variable is reported as changed just when one of its own bytes changed. An unchanged one is
  // left out unless the slot is contested, and then every claim is shown.
  claim every found in result.findings {
    0 <= found.index < claims.size
      and found.is_changed == is_touched(claims[found.index], write)
      and (found.is_changed or result.is_contested)
  }

  claim every index in 0..claims.size {
    if result.is_contested or is_touched(claims[index], write) {
      any found in result.findings { found.index == index }
    }
  }

  // A slot is contested if two modules claim it, or two variables claim one byte.
  claim every j in 0..claims.size {
    every i in 0..j {
      if claims[i].route.module != claims[j].route.module { result.is_contested }
    }
  }

  claim every j in 0..claims.size {
    every i in 0..j {
      every at in 0..32 {
        if claims[i].stores(at) and claims[j].stores(at) { result.is_contested }
      }
    }
  }

  is_contested = has_rivals(claims)
  var findings = List<Finding>()
  for index, owner in claims {
    is_changed = owner.is_changed_by(write)
    if is_changed or is_contested { findings.push(Finding { index, is_changed }) }
  }

  Explanation { is_contested, findings, unexplained: stray_runs(write, claims) }
}

fn has_rivals(claims: [Claim]) -> Bool {
  claim result == any j in 0..claims.size {
    any i in 0..j { claims[i].competes_with(claims[j]) }
  }

  for j in 0..claims.size {
    for i in 0..j {
      if claims[i].competes_with(claims[j]) { return true }
    }
  }

  false
}

fn Claim.is_changed_by(self, write: Write) -> Bool {
  claim result == is_touched(self, write)

  for at in @offset..@stored_end() {
    if write.changes(at) { return true }
  }

  false
}

fn stray_runs(write: Write, claims: [Claim]) -> List<ByteRun> {
  claim every at in 0..32 {
    is_stray(at, write, claims) == any run in result { run.has(at) }
  }

  var runs = List<ByteRun>()
  for at in 0..word_bytes {
    if not write.changes(at) { continue }
    if claims.any(owner => owner.offset <= at < owner.stored_end()) { continue }
    if edit runs.last() is some(run) and run.offset + run.width == at {
      run.width += 1
    } else {
      runs.push(ByteRun { offset: at, width: 1 })
    }
  }

  runs
}
