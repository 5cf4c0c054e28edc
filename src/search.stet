// Finds every claim on the written slots, by deriving each place that the known keys lead to.
//
// A region is a run of slots with no mixing inside it: a module, a map's entry or a growing array's
// items. The search notes which regions hold a written slot, and only later splits those slots
// into fields, so a large array costs no more than a small one.
//
// This file has the walk, and the module's other parts have the rest:
// - search_items.stet picks a growing array's items, and search_pass.stet what a round can skip.
// - search_hits.stet has the result, and turns it into claims.
// - search_overlaps.stet runs the walk for `layout`, and search_rounds.stet for finding keys.
// - search_scope.stet says what has to be found.
//
// search_cost.stet counts what it would visit, so a change to what's searched belongs there too.
import ./attribution { Claim }
import ./key_lists { KeyLists }
import ./keys { Keys }
import ./layout { Layout, Module }
import ./lengths
import ./mix { Fingerprint, MapMixer }
import ./packing { ByteSize, ItemIndex }
import ./routes { Place, Route, Step }
import ./shapes { Form, Items, Scalar, Shape }
import ./word { Word }
import ./writes { Write }
import ./written { WrittenSlots }

part search_hits
part search_items
part search_overlaps
part search_pass
part search_rounds
part search_scope
part proofs/search

// How many items to try at each end of a growing array whose items hold maps or growing arrays.
pub type Reach = Int where 0 <= it <= packing.max_items
pub const default_reach = 100

type Margin = Int where 0 <= it < packing.max_slots

type Search {
  // A region is noted if it has a sought slot, or one of the `margin` slots just below one.
  sought: read WrittenSlots,
  margin: Margin,
  written: read WrittenSlots,  // These add to the items that are searched.
  known: read Keys,
  known_lists: KeyLists,
  reach: Reach,
  pass: Pass,
  route: Route = Route { module: 0, steps: [] },  // To the value that's being searched.
  hits: Hits,
}
  claim identical(@known_lists.keys, @known.all)
  claim @pass.has_hints_for(Scope { known: @known, writes: @written.writes, reach: @reach })

fn Search.new(
  sought: WrittenSlots,
  margin: Margin,
  written: WrittenSlots,
  known: Keys,
  reach: Reach,
) -> Search {
  Search {
    sought,
    margin,
    written,
    known,
    known_lists: KeyLists(known.all),
    reach,
    pass: :plain,
    hits: Hits(sought.slots.size),
  }
}

pub fn run(declared: Layout, known: Keys, written: WrittenSlots, reach: Reach) -> Hits {
  claim result.has_all(Scope { known, writes: written.writes, reach }, written, declared)

  var search = Search(sought: written, margin: 0, written, known, reach)
  search.visit_modules(declared)
  take search.hits
}

fn Search.visit_modules(edit self, declared: Layout) {
  proved require @is_at_the_top()
  proved require @hits.has_all_before(@pass, @scope(), @written, declared)
  claim identical(@scope(), (old self).scope()) and identical(@written, old @written)
  claim @hits.has_all(@scope(), @written, declared)

  spec scope = @scope()
  for index, module in declared.modules {
    invariant @is_at_the_top()
      and identical(@written, old @written)
      and identical(@scope(), scope)
      and identical(@pass.new_keys(), (old @pass).new_keys())
    invariant every goal: Goal {
      if (old @hits).meets(goal)
          or (goal.route.module < index
            and @seeks(goal)
            and scope.adds(@pass.new_keys(), goal.route, goal.end, declared)) {
        @hits.meets(goal)
      }
    }

    @route.module = index
    @visit_value(module.base, module.shape)
  }

  prove every index, slot in @written.slots {
    every target: Route {
      if scope.has(target, slot, declared) {
        @hits.meets(Goal { route: target, end: slot, index, gap: 0 })
      }
    }
  }
}

fn Search.visit_value(edit self, slot: Word, shape: Frozen<Shape>) {
  claim @continues(old self)
  claim every goal: Goal {
    if (old self).owes(goal, slot, shape) { @hits.meets(goal) }
  }

  proof @goals_are_near_or_derived(slot, shape)
  @note_region(slot, :value(shape))
  @visit_derived(slot, shape)
}

fn Search.note_region(edit self, first: Word, content: Content) {
  claim @continues(old self)
  claim every goal: Goal {
    if @seeks(goal)
        and not @pass.retraces(@route.steps)
        and goal.end.distance_from(first) < content.slots()
        and is_tenant(goal.route, @route, content.form(), goal.end.distance_from(first)) {
      @hits.meets(goal)
    }
  }

  if @pass.is_retracing(@route) { return }
  nearby = @sought.within(first, content.slots() + @margin)
  if nearby.is_empty() { return }

  region = @hits.regions.size
  @hits.regions.push(Region { route: @route, content })
  for at, near in nearby {
    invariant every done in nearby[..at] {
      @hits.by_slot.get(done.index) is some(hits)
        and hits.has(Hit { region, distance: done.distance })
    }

    @hits.by_slot[near.index].push(Hit { region, distance: near.distance })
  }
}

// Visits the regions that are derived from the value at `slot`.
fn Search.visit_derived(edit self, slot: Word, shape: Frozen<Shape>) {
  claim @continues(old self)
  claim every goal: Goal {
    if (old self).owes_derived(goal, slot, shape) { @hits.meets(goal) }
  }

  proof @goals_are_near_or_derived(slot, shape)
  proof @goals_are_passed_on(slot, shape)
  if not shape.has_derived_slots { return }
  match shape.form {
    :scalar(_) => {}
    :record(fields) => for index, field in fields {
      invariant @continues(old self)
      invariant every goal: Goal {
        if (old self).owes_derived(goal, slot, shape)
            and goal.route.steps.get(@route.steps.size) is some(:field(done))
            and done < index {
          @hits.meets(goal)
        }
      }

      proof @plain_fields_lead_nowhere(slot.plus(field.position.slot), field.shape)

      // The call would test this too, but a call for each plain field slows a long search.
      if not field.shape.has_derived_slots { continue }
      @route.steps.push(:field(index))
      @visit_derived(slot.plus(field.position.slot), field.shape)
      _ = @route.steps.pop()
    }
    :fixed_array(items) => if not @is_done_with(items.shape) {
      @visit_items(slot, items, 0, items.count)
    }
    :growing_array(items) => @visit_growing_array(slot, items)
    :mapping(key_type, value) => @visit_entries(slot, key_type, value)
  }
}

fn Search.visit_growing_array(edit self, slot: Word, items: Items) {
  proved require items.count == packing.max_items
  claim @continues(old self)
  claim every goal: Goal {
    if (old self).owes_from_array(goal, slot, items) { @hits.meets(goal) }
  }

  first = mix.first_item(slot)
  proof @item_goals_are_near_or_derived(slot, items)
  @note_region(first, :items(items))
  if not items.shape.has_derived_slots { return }

  // The ranges may overlap, and an item that was visited twice would compete with itself.
  var next = 0
  ranges = @items_to_try(slot, first, items).sorted()
  spec noted = self
  for at, (from, to) in ranges {
    invariant @continues(noted)
    invariant every done in ranges[..at] { @has_searched(noted, first, items, done.0, done.1) }
    invariant next == 0 or (next > 0 and any done in ranges[..at] { done.1 == next })

    @visit_items(first, items, max(from, next), to)
    next = max(next, to)
  }
}

fn Search.visit_items(edit self, first: Word, items: Items, from: Int, to: Int) {
  claim @continues(old self)
  claim @has_searched(old self, first, items, from, to)

  for index in from..to {
    invariant @continues(old self) and @has_searched(old self, first, items, from, index)

    @route.steps.push(:item(index))
    @visit_derived(first.plus(packing.item_position(items.shape.size, index).slot), items.shape)
    _ = @route.steps.pop()
  }
}

// Nearly all of a long search is spent in this loop, on entries that weren't written.
inline fn Search.visit_entries(edit self, slot: Word, key_type: Scalar, value: Frozen<Shape>) {
  claim @continues(old self)
  claim every goal: Goal {
    if (old self).owes_from_map(goal, slot, key_type, value) { @hits.meets(goal) }
  }

  mixer = MapMixer(slot)
  candidates = @keys_to_try(key_type, value)
  for at, key in candidates.value {
    invariant @continues(old self)
    invariant every goal: Goal {
      if (old self).owes_from_map(goal, slot, key_type, value)
          and goal.route.steps.get(@route.steps.size) is some(:key(done))
          and candidates.value[..at].has(done) {
        @hits.meets(goal)
      }
    }

    entry = mixer.entry(key)
    proof @entry_goals_are_near_or_derived(entry, value)
    if value.has_derived_slots or @sought.may_follow(entry) {
      @route.steps.push(:key(key))
      @visit_value(entry, value)
      _ = @route.steps.pop()
    }
  }

  // A new key would be tried last, so this map comes after those inside its entries.
  @pass.note_map(@route, mixer, key_type, value)
}
