// The terms that the search's helpers use in their claims, and the lemmas about them.
part of search

proof fn stays_within(shape: Shape, steps: [Step], at: Int) {
  claim if slots_into(shape.form, steps, at) is some(distance) { 0 <= distance < shape.slots() }
  decreases steps.size - at

  match (shape.form, steps.get(at)) {
    (:record(fields), some(:field(index))) => if fields.get(index) is some(field) {
      stays_within(field.shape, steps, at + 1)
    }
    (:fixed_array(items), some(_)) => stays_within(items.shape, steps, at + 1)
    else => {}
  }
}

spec fn starts_with(target: Route, start: Route) -> Bool {
  target.module == start.module and start.steps.is_prefix_of(target.steps)
}

// Whether `target` is a part of the value at `start`, and is `distance` slots into it.
spec fn is_tenant(target: Route, start: Route, form: Form, distance: Int) -> Bool {
  starts_with(target, start) and slots_into(form, target.steps, start.steps.size) == distance
}

spec fn Content.form(self) -> Form {
  match self {
    :value(shape) => shape.form
    :items(items) => :fixed_array(items)
  }
}

spec fn Hit.leads_to(self, target: Route, gap: Int, regions: [Region]) -> Bool {
  regions.get(@region) is some(region)
    and is_tenant(target, region.route, region.content.form(), @distance - gap)
}

// Whether a region has been noted that puts `target` `gap` slots below the sought one at `index`.
pub spec fn Hits.has(self, index: Int, target: Route, gap: Int) -> Bool {
  @by_slot.get(index) is some(hits) and any hit in hits { hit.leads_to(target, gap, @regions) }
}

// A route, and a slot that it might end at, which is `gap` slots below the sought one at `index`.
spec data Goal { route: Route, end: Word, index: Int, gap: Int }

spec fn Search.seeks(self, goal: Goal) -> Bool {
  @sought.slots.get(goal.index) is some(slot)
    and slot.distance_from(goal.end) == goal.gap <= @margin
}

spec fn Hits.meets(self, goal: Goal) -> Bool { @has(goal.index, goal.route, goal.gap) }

spec fn Search.scope(self) -> Scope {
  Scope { known: @known, writes: @written.writes, reach: @reach }
}

// It seeks just the written slots, and isn't inside any value.
spec fn Search.is_at_the_top(self) -> Bool {
  @route.steps.size == 0 and identical(@sought, @written)
}

// All that the round before could find has been found, if there was one.
spec fn Hits.has_all_before(
  self,
  pass: Pass,
  scope: Scope,
  written: WrittenSlots,
  declared: Layout,
) -> Bool {
  earlier = scope.before(pass.new_keys()) else return true
  @has_all(earlier, written, declared)
}

pub spec fn IncrementalSearch.scope(self) -> Scope {
  Scope { known: @known, writes: @written.writes, reach: @reach }
}

pub spec fn IncrementalSearch.is_ready(self, declared: Layout) -> Bool {
  @hits.has_all_before(@pass, @scope(), @written, declared)
}

pub spec fn IncrementalSearch.is_finished(self, declared: Layout) -> Bool {
  @hits.has_all(@scope(), @written, declared)
}

// Only the hits have changed since `earlier`, and none has been lost.
spec fn Search.continues(self, earlier: Search) -> Bool {
  @route == earlier.route
    and identical(@sought, earlier.sought)
    and @margin == earlier.margin
    and identical(@written, earlier.written)
    and identical(@known, earlier.known)
    and @reach == earlier.reach
    and identical(@pass.new_keys(), earlier.pass.new_keys())
    and every goal: Goal {
      if earlier.hits.meets(goal) { @hits.meets(goal) }
    }
}

spec fn Pass.new_keys(self) -> Set<Word>? {
  if self is :later_round(_, new_keys) { new_keys.all } else { none }
}

spec fn is_new(step: Step, new_keys: Set<Word>) -> Bool {
  (step is :key(key) and new_keys.has(key))
    or (step is :item(index) and new_keys.has(Word.of(u64(index))))
}

// Whether there was a round before, and it had each of the keys and indexes in `steps`.
spec fn Pass.retraces(self, steps: [Step]) -> Bool {
  @new_keys() is some(new_keys) and every step in steps { not is_new(step, new_keys) }
}

// Whether the round before reached all that this one does in any value of this shape.
spec fn Scope.is_settled(self, added: Set<Word>?, shape: Frozen<Shape>) -> Bool {
  every goal: Goal {
    every slot: Word {
      every at: Int {
        if @reaches(slot, shape, goal.route.steps, at, goal.end)
            and @before(added) is some(earlier) {
          earlier.reaches(slot, shape, goal.route.steps, at, goal.end)
        }
      }
    }
  }
}

// Whether the goal's steps from `at` on are in scope, and can't be left to the round before.
spec fn Search.must_reach(self, goal: Goal, slot: Word, shape: Frozen<Shape>, at: Int) -> Bool {
  steps = goal.route.steps
  @scope().reaches(slot, shape, steps, at, goal.end)
    and not (@scope().before(@pass.new_keys()) is some(earlier)
      and 0 <= at <= steps.size
      and @pass.retraces(steps[..at])
      and earlier.reaches(slot, shape, steps, at, goal.end))
}

// Whether the goal has to be found somewhere in the value that's being searched.
spec fn Search.owes(self, goal: Goal, slot: Word, shape: Frozen<Shape>) -> Bool {
  starts_with(goal.route, @route)
    and @seeks(goal)
    and @must_reach(goal, slot, shape, @route.steps.size)
}

// The same, for a goal that's in a region which is derived from that value.
spec fn Search.owes_derived(self, goal: Goal, slot: Word, shape: Frozen<Shape>) -> Bool {
  @owes(goal, slot, shape) and slots_into(shape.form, goal.route.steps, @route.steps.size) is none
}

// The same, for a goal that's derived from one of some items of the array that's being searched.
spec fn Search.owes_from_items(
  self,
  goal: Goal,
  first: Word,
  items: Items,
  from: Int,
  to: Int,
) -> Bool {
  at = @route.steps.size
  starts_with(goal.route, @route)
    and goal.route.steps.get(at) is some(:item(index))
    and from <= index < to
    and @seeks(goal)
    and @must_reach(goal, item_slot(first, items, index), items.shape, at + 1)
    and slots_into(items.shape.form, goal.route.steps, at + 1) is none
}

spec fn Search.has_searched(
  self,
  earlier: Search,
  first: Word,
  items: Items,
  from: Int,
  to: Int,
) -> Bool {
  every goal: Goal {
    if earlier.owes_from_items(goal, first, items, from, to) { @hits.meets(goal) }
  }
}

// As `owes`, for the items of the growing array at `slot`.
spec fn Search.owes_from_array(self, goal: Goal, slot: Word, items: Items) -> Bool {
  at = @route.steps.size
  some(:item(index)) = goal.route.steps.get(at) else return false
  item = item_slot(mix.first_item(slot), items, index)
  starts_with(goal.route, @route)
    and @seeks(goal)
    and if slots_into(items.shape.form, goal.route.steps, at + 1) is none {
      @scope().is_likely(slot, items, index) and @must_reach(goal, item, items.shape, at + 1)
    } else {
      not @pass.retraces(@route.steps)
        and @scope().reaches(item, items.shape, goal.route.steps, at + 1, goal.end)
    }
}

// As `owes`, for the entries of the map at `slot`.
spec fn Search.owes_from_map(
  self,
  goal: Goal,
  slot: Word,
  key_type: Scalar,
  value: Frozen<Shape>,
) -> Bool {
  at = @route.steps.size
  starts_with(goal.route, @route)
    and goal.route.steps.get(at) is some(:key(key))
    and key_type.holds(key)
    and (key_type.kind is :boolean or @known.all.has(key))
    and @seeks(goal)
    and @must_reach(goal, mix.MapMixer(slot).entry(key), value, at + 1)
}

spec fn has_every_key(keys: [Word], key_type: Scalar, known: Keys) -> Bool {
  every key: Word {
    if key_type.holds(key) and (key_type.kind is :boolean or known.all.has(key)) { keys.has(key) }
  }
}

spec fn has_every_new_key(keys: [Word], key_type: Scalar, added: Set<Word>?) -> Bool {
  every key: Word {
    if key_type.holds(key) and added is some(new_keys) and new_keys.has(key) { keys.has(key) }
  }
}

spec fn covers(ranges: [(Int, Int)], index: Int) -> Bool {
  any range in ranges { range.0 <= index < range.1 }
}

// Whether the ranges have each item that the writes put in scope, in the array at `slot`.
spec fn has_hinted_items(ranges: [(Int, Int)], slot: Word, item_size: Int, scope: Scope) -> Bool {
  every items: Items {
    every index: ItemIndex {
      if items.shape.size == item_size
          and (scope.is_near_an_end(slot, index)
            or scope.is_written(mix.first_item(slot), items, index)) {
        covers(ranges, index)
      }
    }
  }
}

// Whether the items that the rounds have noted for each array are all that the writes point to.
spec fn Pass.has_hints_for(self, scope: Scope) -> Bool {
  match self {
    :plain => true
    :first_round(notes) | :later_round(notes, _) => every array, ranges in notes.hinted_items {
      has_hinted_items(ranges, array.slot, array.item_size, scope)
    }
  }
}

proof fn distances_add(first: Word, skipped: Int, end: Word) {
  require 0 <= skipped <= written.max_span
  claim if end.distance_from(first.plus(skipped)) <= written.max_span {
    end.distance_from(first) == skipped + end.distance_from(first.plus(skipped))
  }
}

// A route that needs no mixing ends within the value, and one that needs some is derived from it.
proof fn plain_routes_end_nearby(
  scope: Scope,
  slot: Word,
  shape: Frozen<Shape>,
  steps: [Step],
  at: Int,
  end: Word,
) {
  claim if scope.reaches(slot, shape, steps, at, end) {
    match slots_into(shape.form, steps, at) {
      some(distance) => end.distance_from(slot) == distance
      none => shape.has_derived_slots
    }
  }

  decreases steps.size - at

  if steps.get(at) is some(step) and (Place { slot, offset: 0, shape }).follow(step) is some(next) {
    stays_within(next.shape, steps, at + 1)
    match (shape.form, step) {
      (:record(fields), :field(index)) => distances_add(slot, fields[index].position.slot, end)
      (:fixed_array(items), :item(index)) =>
        distances_add(slot, packing.item_position(items.shape.size, index).slot, end)
      else => {}
    }

    plain_routes_end_nearby(scope, next.slot, next.shape, steps, at + 1, end)
  }
}

// A route that needs no mixing is in every scope, if it's in one.
proof fn plain_routes_need_no_keys(
  scope: Scope,
  other: Scope,
  slot: Word,
  shape: Frozen<Shape>,
  steps: [Step],
  at: Int,
  end: Word,
) {
  claim if scope.reaches(slot, shape, steps, at, end)
      and slots_into(shape.form, steps, at) is not none {
    other.reaches(slot, shape, steps, at, end)
  }

  decreases steps.size - at

  if steps.get(at) is some(step) and (Place { slot, offset: 0, shape }).follow(step) is some(next) {
    plain_routes_need_no_keys(scope, other, next.slot, next.shape, steps, at + 1, end)
  }
}

// Nothing is owed from a value that's being retraced, unless it takes some mixing.
proof fn Search.plain_goals_are_new(self, goal: Goal, slot: Word, shape: Frozen<Shape>, at: Int) {
  require 0 <= at <= goal.route.steps.size
  claim if @must_reach(goal, slot, shape, at) and @pass.retraces(goal.route.steps[..at]) {
    slots_into(shape.form, goal.route.steps, at) is none and shape.has_derived_slots
  }

  plain_routes_end_nearby(@scope(), slot, shape, goal.route.steps, at, goal.end)
  if @scope().before(@pass.new_keys()) is some(earlier) {
    plain_routes_need_no_keys(@scope(), earlier, slot, shape, goal.route.steps, at, goal.end)
  }
}

// What's owed from a value is owed from the part of it that the goal's next step leads to.
proof fn Search.goal_is_passed_on(self, goal: Goal, slot: Word, shape: Frozen<Shape>) {
  spec at = @route.steps.size
  claim if @owes(goal, slot, shape)
      and goal.route.steps.get(at) is some(step)
      and (Place { slot, offset: 0, shape }).follow(step) is some(next) {
    @must_reach(goal, next.slot, next.shape, at + 1)
  }

  steps = goal.route.steps
  if @owes(goal, slot, shape)
      and steps.get(at) is some(step)
      and (Place { slot, offset: 0, shape }).follow(step) is some(next)
      and @pass.new_keys() is some(new_keys)
      and @scope().before(@pass.new_keys()) is some(earlier)
      and @pass.retraces(steps[..at + 1]) {
    prove @pass.retraces(steps[..at]) and not is_new(step, new_keys)
    prove every key: Word {
      earlier.known.all.has(key) == (@known.all.has(key) and not new_keys.has(key))
    }

    prove earlier.writes == @scope().writes and earlier.reach == @reach
    if shape.form is :growing_array(items) and step is :item(index) {
      prove if @scope().is_likely(slot, items, index) { earlier.is_likely(slot, items, index) }
    }

    prove not earlier.reaches(next.slot, next.shape, steps, at + 1, goal.end)
  }
}

proof fn Search.goals_are_passed_on(self, slot: Word, shape: Frozen<Shape>) {
  spec at = @route.steps.size
  claim every goal: Goal {
    if @owes(goal, slot, shape)
        and goal.route.steps.get(at) is some(step)
        and (Place { slot, offset: 0, shape }).follow(step) is some(next) {
      @must_reach(goal, next.slot, next.shape, at + 1)
    }
  } by {
    @goal_is_passed_on(goal, slot, shape)
  }

  claim every goal: Goal {
    if @owes(goal, slot, shape)
        and shape.form is :growing_array(items)
        and goal.route.steps.size > at {
      @owes_from_array(goal, slot, items)
    }
  } by {
    @goal_is_passed_on(goal, slot, shape)
    if shape.form is :growing_array(items)
        and goal.route.steps.get(at) is some(:item(index))
        and @scope().before(@pass.new_keys()) is some(earlier) {
      spec item = item_slot(mix.first_item(slot), items, index)
      plain_routes_need_no_keys(
        @scope(),
        earlier,
        item,
        items.shape,
        goal.route.steps,
        at + 1,
        goal.end,
      )
    }
  }
}

// Whether no step into such a value can be a new one, and each leads to a value that's settled.
spec fn Scope.has_settled_parts(self, added: Set<Word>?, shape: Frozen<Shape>) -> Bool {
  if not shape.has_derived_slots { return true }
  new_keys = added else return true
  match shape.form {
    :scalar(_) => true
    :record(fields) => every field in fields { @is_settled(added, field.shape) }
    :fixed_array(items) => @is_settled(added, items.shape)
    :growing_array(items) => not items.shape.has_derived_slots
      or (@is_settled(added, items.shape)
        and every index: ItemIndex { not new_keys.has(Word.of(u64(index))) })
    :mapping(key_type, value) => (every key in new_keys { not key_type.holds(key) })
      and (@is_settled(added, value) or every key: Word {
        not (key_type.holds(key) and (key_type.kind is :boolean or @known.all.has(key)))
      })
  }
}

proof fn Scope.keeps_route(
  self,
  added: Set<Word>?,
  slot: Word,
  shape: Frozen<Shape>,
  goal: Goal,
  at: Int,
) {
  spec steps = goal.route.steps

  require @has_settled_parts(added, shape)

  claim if @reaches(slot, shape, steps, at, goal.end) and @before(added) is some(earlier) {
    earlier.reaches(slot, shape, steps, at, goal.end)
  }

  if @before(added) is some(earlier) and added is some(new_keys) {
    plain_routes_end_nearby(self, slot, shape, steps, at, goal.end)
    plain_routes_need_no_keys(self, earlier, slot, shape, steps, at, goal.end)
    if shape.has_derived_slots
        and @reaches(slot, shape, steps, at, goal.end)
        and steps.get(at) is some(step)
        and (Place { slot, offset: 0, shape }).follow(step) is some(next) {
      plain_routes_end_nearby(self, next.slot, next.shape, steps, at + 1, goal.end)
      plain_routes_need_no_keys(self, earlier, next.slot, next.shape, steps, at + 1, goal.end)
      prove earlier.reaches(next.slot, next.shape, steps, at + 1, goal.end)
      prove every key: Word {
        earlier.known.all.has(key) == (@known.all.has(key) and not new_keys.has(key))
      }

      if shape.form is :growing_array(items)
          and step is :item(index)
          and items.shape.has_derived_slots {
        prove if @is_likely(slot, items, index) { earlier.is_likely(slot, items, index) }
      }
    }
  }
}

proof fn Scope.settles(self, added: Set<Word>?, shape: Frozen<Shape>) {
  claim if @has_settled_parts(added, shape) { @is_settled(added, shape) }

  if @has_settled_parts(added, shape) {
    prove every goal: Goal {
      every slot: Word {
        every at: Int {
          if @reaches(slot, shape, goal.route.steps, at, goal.end)
              and @before(added) is some(earlier) {
            earlier.reaches(slot, shape, goal.route.steps, at, goal.end)
          }
        }
      }
    } by {
      @keeps_route(added, slot, shape, goal, at)
    }
  }
}

// A value that's settled is only owed anything if the step to it is a new one.
proof fn Search.old_parts_are_not_owed(self, shape: Frozen<Shape>) {
  spec at = @route.steps.size
  claim every goal: Goal {
    every slot: Word {
      if @pass.retraces(@route.steps)
          and @scope().is_settled(@pass.new_keys(), shape)
          and starts_with(goal.route, @route)
          and goal.route.steps.get(at) is some(step)
          and @must_reach(goal, slot, shape, at + 1) {
        @pass.new_keys() is some(new_keys) and is_new(step, new_keys)
      }
    }
  }
}

proof fn Search.goals_are_near_or_derived(self, slot: Word, shape: Frozen<Shape>) {
  spec at = @route.steps.size
  claim every goal: Goal {
    if @owes(goal, slot, shape) {
      match slots_into(shape.form, goal.route.steps, at) {
        some(distance) => goal.end.distance_from(slot) == distance
          and distance < shape.slots()
          and not @pass.retraces(@route.steps)
        none => shape.has_derived_slots
      }
    }
  } by {
    stays_within(shape, goal.route.steps, at)
    plain_routes_end_nearby(@scope(), slot, shape, goal.route.steps, at, goal.end)
    if at <= goal.route.steps.size { @plain_goals_are_new(goal, slot, shape, at) }
  }
}

// A field with no map or growing array in it leads to no region but its own.
proof fn Search.plain_fields_lead_nowhere(self, slot: Word, shape: Frozen<Shape>) {
  spec at = @route.steps.size + 1
  claim every goal: Goal {
    if @must_reach(goal, slot, shape, at) and not shape.has_derived_slots {
      slots_into(shape.form, goal.route.steps, at) is not none
    }
  } by {
    plain_routes_end_nearby(@scope(), slot, shape, goal.route.steps, at, goal.end)
  }
}

proof fn Search.item_goals_are_near_or_derived(self, slot: Word, items: Items) {
  require items.count == packing.max_items

  spec first = mix.first_item(slot)
  claim every goal: Goal {
    if @owes_from_array(goal, slot, items) {
      match slots_into(:fixed_array(items), goal.route.steps, @route.steps.size) {
        some(distance) => goal.end.distance_from(first) == distance and distance < items.slots()
        none => items.shape.has_derived_slots
      }
    }
  } by {
    if goal.route.steps.get(@route.steps.size) is some(:item(index)) {
      stays_within(items.shape, goal.route.steps, @route.steps.size + 1)
      plain_routes_end_nearby(
        @scope(),
        item_slot(first, items, index),
        items.shape,
        goal.route.steps,
        @route.steps.size + 1,
        goal.end,
      )
    }
  }
}

proof fn Search.entry_goals_are_near_or_derived(self, entry: Word, value: Frozen<Shape>) {
  spec at = @route.steps.size + 1
  claim every goal: Goal {
    if @seeks(goal) and @scope().reaches(entry, value, goal.route.steps, at, goal.end) {
      value.has_derived_slots or goal.end.distance_from(entry) < packing.max_slots
    }
  } by {
    stays_within(value, goal.route.steps, at)
    plain_routes_end_nearby(@scope(), entry, value, goal.route.steps, at, goal.end)
  }
}

// Seeking a module's last slot, with a wide enough margin, is seeking each of its slots.
proof fn Search.seeks_every_slot(self, module: Module, index: Int) {
  require @sought.slots.get(index) == module.last_slot(), module.shape.slots() - 1 <= @margin
  claim every route: Route {
    every offset in 0..module.shape.slots() {
      spec gap = module.shape.slots() - 1 - offset
      @seeks(Goal { route, end: module.base.plus(offset), index, gap })
    }
  }
}

spec fn Region.is_named(self, name: Route) -> Bool {
  every target: Route {
    if starts_with(target, @route) { stands_for(name, target) }
  }
}

proof fn Region.tenants_stay_within(self) {
  claim every target: Route {
    if slots_into(@content.form(), target.steps, @route.steps.size) is some(distance) {
      0 <= distance < @content.slots()
    }
  } by {
    match @content {
      :value(shape) => stays_within(shape, target.steps, @route.steps.size)
      :items(items) => stays_within(items.shape, target.steps, @route.steps.size + 1)
    }
  }
}

pub proof fn Overlaps.list_something(self, scope: Scope, module: Module, declared: Layout) {
  claim if @has_all(scope, module, declared) and scope.overlaps(module, declared) {
    any names in @by_variable { names.size > 0 }
  }

  prove every variable in module.variables() { variable.end_slot() <= module.shape.slots() }
}

proof fn more_keys_reach_as_far(
  scope: Scope,
  wider: Scope,
  slot: Word,
  shape: Frozen<Shape>,
  steps: [Step],
  at: Int,
  end: Word,
) {
  require scope.is_within(wider)
  claim if scope.reaches(slot, shape, steps, at, end) { wider.reaches(slot, shape, steps, at, end) }
  decreases steps.size - at

  if steps.get(at) is some(step) and (Place { slot, offset: 0, shape }).follow(step) is some(next) {
    more_keys_reach_as_far(scope, wider, next.slot, next.shape, steps, at + 1, end)
  }
}

pub proof fn more_keys_lose_no_variable(scope: Scope, wider: Scope, declared: Layout) {
  require scope.is_within(wider)
  claim every route: Route {
    every slot: Word {
      if scope.has(route, slot, declared) { wider.has(route, slot, declared) }
    }
  } by {
    if declared.modules.get(route.module) is some(module) {
      more_keys_reach_as_far(scope, wider, module.base, module.shape, route.steps, 0, slot)
    }
  }
}
