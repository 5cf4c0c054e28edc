// What the search has to find. This is only used in claims, and says nothing of how it's found.
part of search

pub spec data Scope { known: Keys, writes: List<Write>, reach: Int }

// Whether `route` names a variable at `slot`, by known keys and items that are within reach.
pub spec fn Scope.has(self, route: Route, slot: Word, declared: Layout) -> Bool {
  declared.modules.get(route.module) is some(module)
    and @reaches(module.base, module.shape, route.steps, 0, slot)
}

// The same, for the steps from `at` on, which start from the value at `slot` and arrive at `end`.
spec fn Scope.reaches(
  self,
  slot: Word,
  shape: Frozen<Shape>,
  steps: [Step],
  at: Int,
  end: Word,
) -> Bool {
  decreases steps.size - at

  step = steps.get(at) else return slot == end and shape.form is not :record(_) | :fixed_array(_)
  next = Place { slot, offset: 0, shape }.follow(step) else return false
  is_tried = match (shape.form, step) {
    (:mapping(key_type, _), :key(key)) => key_type.kind is :boolean or @known.all.has(key)
    (:growing_array(items), :item(index)) =>
      slots_into(items.shape.form, steps, at + 1) is not none or @is_likely(slot, items, index)
    else => true
  }

  is_tried and @reaches(next.slot, next.shape, steps, at + 1, end)
}

// Every variable that's in scope at a written slot has been found.
pub spec fn Hits.has_all(self, scope: Scope, written: WrittenSlots, declared: Layout) -> Bool {
  every index, slot in written.slots {
    every target: Route {
      if scope.has(target, slot, declared) { @has(index, target, 0) }
    }
  }
}

// Whether `wider` differs only by having more keys, if at all.
pub spec fn Scope.is_within(self, wider: Scope) -> Bool {
  @writes == wider.writes
    and @reach == wider.reach
    and every key in @known.all { wider.known.all.has(key) }
}

// The scope of the round before, if there was one. `added` has the keys that it found.
pub spec fn Scope.before(self, added: Set<Word>?) -> Scope? {
  Scope { ..self, known: @known.without(try added) }
}

// Whether the route is in this round's scope, and wasn't in that of the round before.
pub spec fn Scope.adds(
  self,
  added: Set<Word>?,
  route: Route,
  slot: Word,
  declared: Layout,
) -> Bool {
  @has(route, slot, declared)
    and not (@before(added) is some(earlier) and earlier.has(route, slot, declared))
}

// Whether an item of the growing array at `slot` is searched for the maps and arrays inside it.
spec fn Scope.is_likely(self, slot: Word, items: Items, index: ItemIndex) -> Bool {
  index < @reach
    or @known.all.has(Word.of(u64(index)))
    or @is_near_an_end(slot, index)
    or @is_written(mix.first_item(slot), items, index)
}

// Whether the index is just below a length that the array at `slot` had before or after a write.
spec fn Scope.is_near_an_end(self, slot: Word, index: Int) -> Bool {
  any write in @writes {
    write.slot == slot
      and (0 < shapes.length_in(write.before) - index <= @reach
        or 0 < shapes.length_in(write.after) - index <= @reach)
  }
}

spec fn Scope.is_written(self, first: Word, items: Items, index: ItemIndex) -> Bool {
  any write in @writes {
    write.slot.distance_from(item_slot(first, items, index)) < items.shape.slots()
  }
}

spec fn item_slot(first: Word, items: Items, index: ItemIndex) -> Word {
  first.plus(packing.item_position(items.shape.size, index).slot)
}

// How many slots into a value the steps from `at` on end. It's none if they go through a map or a
// growing array, or stop short at a struct or a fixed array.
spec fn slots_into(form: Form, steps: [Step], at: Int) -> Int? {
  decreases steps.size - at

  step = steps.get(at) else return if form is :record(_) | :fixed_array(_) { none } else { 0 }
  match (form, step) {
    (:record(fields), :field(index)) => {
      field = try fields.get(index)
      rest = try slots_into(field.shape.form, steps, at + 1)
      field.position.slot + rest
    }
    (:fixed_array(items), :item(index)) if index < items.count => {
      rest = try slots_into(items.shape.form, steps, at + 1)
      packing.item_position(items.shape.size, index).slot + rest
    }
    else => none
  }
}

// Whether an entry or an item that's in scope has a slot of one of the module's variables.
pub spec fn Scope.overlaps(self, module: Module, declared: Layout) -> Bool {
  any variable in module.variables() {
    any offset in variable.position.slot..variable.end_slot() {
      any route: Route {
        @has(route, module.base.plus(offset), declared) and is_derived(route, declared)
      }
    }
  }
}

// No entry or item that's in scope is missed, on any slot of any of the module's variables.
spec fn Overlaps.has_all(self, scope: Scope, module: Module, declared: Layout) -> Bool {
  every target: Route {
    every offset in 0..module.shape.slots() {
      if scope.has(target, module.base.plus(offset), declared) and is_derived(target, declared) {
        @shows(target, offset, module)
      }
    }
  }
}

// Each variable that's `offset` slots into the module lists the entry or array that `target` is in.
spec fn Overlaps.shows(self, target: Route, offset: Int, module: Module) -> Bool {
  every at, variable in module.variables() {
    if variable.position.slot <= offset < variable.end_slot() {
      @by_variable.get(at) is some(names) and any name in names { stands_for(name, target) }
    }
  }
}

// Each name derives a slot of the variable that it's listed for.
spec fn Overlaps.are_real(self, module: Module, declared: Layout) -> Bool {
  @by_variable.size == module.variables().size and every at, variable in module.variables() {
    every name in @by_variable[at] {
      name.locate(declared) is some(place)
        and place.shares_a_slot(routes.variable_place(module, variable))
    }
  }
}

// Whether `route` goes through a map's entry or a growing array's item.
spec fn is_derived(route: Route, declared: Layout) -> Bool {
  declared.modules.get(route.module) is some(module)
    and slots_into(module.shape.form, route.steps, 0) is none
}

// Whether `name` is the entry that `target` is in, or an item of the same growing array.
spec fn stands_for(name: Route, target: Route) -> Bool {
  shared = if name.steps.last() is some(:item(_)) { name.steps.size - 1 } else { name.steps.size }
  name.module == target.module and name.steps[..shared].is_prefix_of(target.steps)
}
