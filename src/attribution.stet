// Decides what a write changed, given every claim on its slot.
import ./layout { Layout }
import ./routes { Route }
import ./shapes { Scalar }
import ./word { ByteIndex, Width, Word, word_bytes }
import ./writes { Write }

// A map stores nothing in its own slot, but it still keeps that slot to itself.
pub type Role = value(Scalar) | array_length | map_root

spec fn Role.describes(self, form: shapes.Form) -> Bool {
  match self {
    :value(scalar) => form is :scalar(declared) and declared == scalar
    :array_length => form is :growing_array(_)
    :map_root => form is :mapping(_, _)
  }
}

// Only `derive` makes one, so a search can't name a slot that the name doesn't lead to.
pub type Claim {
  pub readonly route: Route,
  pub readonly offset: ByteIndex,
  pub readonly role: Role,
}
  claim if @role is :value(scalar) { @offset + scalar.width <= word_bytes } else { @offset == 0 }

// Works the route out from its module's base, and returns none unless it ends at `slot`.
pub fn Claim.derive(take route: Route, declared: Layout, slot: Word) -> Claim? {
  claim if result is some(made) {
    made.route == old route
      and made.route.locate(declared) is some(place)
      and place.slot == slot
      and place.offset == made.offset
      and made.role.describes(place.shape.form)
  }

  // No route is turned down if it ends there, at something that has no smaller parts in the slot.
  claim if (old route).locate(declared) is some(place) and place.slot == slot {
    (result is none) == (place.shape.form is :record(_) | :fixed_array(_))
  }

  place = try route.locate(declared)
  if place.slot != slot { return none }
  role: Role = match place.shape.form {
    :scalar(scalar) => :value(scalar)
    :growing_array(_) => :array_length
    :mapping(_, _) => :map_root
    :record(_) | :fixed_array(_) => return none
  }

  Claim { route, offset: place.offset, role }
}

// The type of what's stored in the claimed bytes.
pub fn Claim.scalar(self) -> Scalar? {
  match @role {
    :value(scalar) => scalar
    :array_length => shapes.array_length
    :map_root => none
  }
}

fn Claim.stored_end(self) -> Int { @offset + (@scalar()?.width else 0) }

fn Claim.reserved_end(self) -> Int {
  if @role is :value(scalar) { @offset + scalar.width } else { word_bytes }
}

// Packed neighbors in one module don't compete. Anything else that shares a slot does.
fn Claim.competes_with(self, other: Claim) -> Bool {
  claim result == not are_neighbors(self, other)

  @route.module != other.route.module
    or (@offset < other.reserved_end() and other.offset < @reserved_end())
}

// A claim that the report has to account for. `index` is its position in the list of claims.
pub data Mention { index: Int, is_changed: Bool }
pub data ByteRun { offset: ByteIndex, width: Width } where offset + width <= word_bytes
pub data Explanation { is_contested: Bool, mentions: List<Mention>, unexplained: List<ByteRun> }

spec fn Claim.stores(self, at: Int) -> Bool {
  match @role {
    :value(scalar) => @offset <= at < @offset + scalar.width
    :array_length => @offset <= at < @offset + 4
    :map_root => false
  }
}

// Two values of one module that were packed side by side. A length or a map has a slot to itself.
spec fn are_neighbors(a: Claim, b: Claim) -> Bool {
  a.route.module == b.route.module
    and a.role is :value(_)
    and b.role is :value(_)
    and every at in 0..32 { not (a.stores(at) and b.stores(at)) }
}

spec fn ByteRun.has(self, at: Int) -> Bool { @offset <= at < @offset + @width }

spec fn is_touched(owner: Claim, write: Write) -> Bool {
  any at in 0..32 { owner.stores(at) and write.changes(at) }
}

spec fn is_stray(at: ByteIndex, write: Write, claims: [Claim]) -> Bool {
  write.changes(at) and every owner in claims { not owner.stores(at) }
}

pub fn explain(write: Write, claims: [Claim]) -> Explanation {
  // Every changed byte is assigned to a variable or listed as unexplained.
  claim every at in 0..32 {
    if write.changes(at) {
      (any run in result.unexplained { run.has(at) })
        or any each in result.mentions { each.is_changed and claims[each.index].stores(at) }
    }
  }

  // A byte is only unexplained if it changed and nothing claims it.
  claim every run in result.unexplained {
    every at in 0..32 {
      if run.has(at) { is_stray(at, write, claims) }
    }
  }

  // A variable is reported as changed just when one of its own bytes changed. An unchanged one is
  // left out unless the slot is contested, and then every claim is shown.
  claim every each in result.mentions {
    0 <= each.index < claims.size
      and each.is_changed == is_touched(claims[each.index], write)
      and (each.is_changed or result.is_contested)
  }

  claim every index in 0..claims.size {
    if result.is_contested or is_touched(claims[index], write) {
      any each in result.mentions { each.index == index }
    }
  }

  // Only packed neighbors share a slot without a contest, and they never cause one.
  claim result.is_contested == any j in 0..claims.size {
    any i in 0..j { not are_neighbors(claims[i], claims[j]) }
  }

  is_contested = has_rivals(claims)
  var mentions = List<Mention>()
  for index, owner in claims {
    is_changed = owner.is_changed_by(write)
    if is_changed or is_contested { mentions.push(Mention { index, is_changed }) }
  }

  // Without this step, the proof that no change is hidden takes a long search.
  prove every at in 0..32 {
    every index, owner in claims {
      if write.changes(at) and owner.stores(at) {
        is_touched(owner, write) and mentions.has(Mention { index, is_changed: true })
      }
    }
  }

  Explanation { is_contested, mentions, unexplained: stray_runs(write, claims) }
}

fn has_rivals(claims: [Claim]) -> Bool {
  claim result == any j in 0..claims.size {
    any i in 0..j { not are_neighbors(claims[i], claims[j]) }
  }

  for j in 0..claims.size {
    for i in 0..j {
      if claims[i].competes_with(claims[j]) { return true }
    }
  }

  false
}

fn Claim.is_changed_by(self, write: Write) -> Bool {
  claim result == is_touched(self, write)

  for at in @offset..@stored_end() {
    if write.changes(at) { return true }
  }

  false
}

fn stray_runs(write: Write, claims: [Claim]) -> List<ByteRun> {
  claim every at in 0..32 {
    is_stray(at, write, claims) == any run in result { run.has(at) }
  }

  var runs = List<ByteRun>()
  for at in 0..word_bytes {
    if not write.changes(at) { continue }
    if claims.any(owner => owner.offset <= at < owner.stored_end()) { continue }
    if edit runs.last() is some(run) and run.offset + run.width == at {
      run.width += 1
    } else {
      runs.push(ByteRun { offset: at, width: 1 })
    }
  }

  runs
}
