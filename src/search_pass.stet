// What sets a round of finding keys apart from a plain search: what it notes, and what it skips.
part of search

// A later round only has to find what its new keys lead to. Otherwise a chain of keys would cost a
// whole search for each link.
type Pass = plain | first_round(Notes) | later_round(Notes, NewKeys)

type NewKeys { all: Set<Word>, lists: KeyLists }
  claim identical(@lists.keys, @all)

type Notes {
  wanted_maps: Set<Fingerprint>,  // There can be too many maps to list them all.
  reached_maps: List<ReachedMap> = [],

  // Many writes may point to a few items, so a later round doesn't go through the writes again.
  hinted_items: Map<ArrayId, List<(Int, Int)>> = Map(),
}

// Two modules may each have a growing array at one slot.
data ArrayId { slot: Word, item_size: ByteSize }

pub data ReachedMap { route: Route, mixer: MapMixer, key_type: Scalar, entry_slots: Int }

inline fn Pass.notes(self) -> edit Notes? {
  match edit self {
    :plain => none
    :first_round(notes) | :later_round(notes, _) => notes
  }
}

fn Pass.next_round(take self, take new_keys: Set<Word>) -> Pass {
  lists = KeyLists(new_keys)
  match take self {
    :plain => panic("a plain search has no rounds")
    :first_round(notes) | :later_round(notes, _) =>
      :later_round(notes, NewKeys { all: new_keys, lists })
  }
}

// Whether the round before reached the value at `route`.
inline fn Pass.is_retracing(self, route: Route) -> Bool {
  claim result == @retraces(route.steps)

  self is :later_round(_, new_keys) and avoids(route.steps, new_keys.all)
}

fn avoids(steps: [Step], new_keys: Set<Word>) -> Bool {
  steps.all(step => match step {
    :field(_) => true
    :item(index) => not new_keys.has(Word.of(u64(index)))
    :key(key) => not new_keys.has(key)
  })
}

inline fn Pass.note_map(edit self, route: Route, mixer: MapMixer, key_type: Scalar, value: Shape) {
  if @is_retracing(route) { return }
  if edit @notes() is some(notes) and notes.wanted_maps.has(mixer.fingerprint()) {
    notes.reached_maps.push(ReachedMap { route, mixer, key_type, entry_slots: value.slots() })
  }
}

fn Pass.take_reached_maps(edit self) -> List<ReachedMap> {
  edit notes = @notes() else panic("a plain search has no rounds")
  replace(edit notes.reached_maps, [])
}

// As `hinted_items`, but the rounds only work them out once for each array.
fn Search.recall_hinted_items(
  edit self,
  slot: Word,
  first: Word,
  items: Items,
) -> List<(Int, Int)> {
  proved require first == mix.first_item(slot) and items.count == packing.max_items
  claim @continues(old self) and has_hinted_items(result, slot, items.shape.size, @scope())

  array = ArrayId { slot, item_size: items.shape.size }
  if @pass.notes() is some(notes) and notes.hinted_items.get(array) is some(ranges) {
    return ranges
  }

  var ranges = @hinted_items(slot, first, items)
  if not ranges.is_empty() and edit @pass.notes() is some(notes) {
    ranges = without_repeats(ranges)
    notes.hinted_items[array] = ranges
  }

  ranges
}

fn without_repeats(ranges: [(Int, Int)]) -> List<(Int, Int)> {
  claim every index: Int {
    if covers(ranges, index) { covers(result, index) }
  }

  Set.of(ranges.filter(range => range.0 < range.1)).keys()
}

fn Search.items_to_try(edit self, slot: Word, first: Word, items: Items) -> List<(Int, Int)> {
  proved require first == mix.first_item(slot) and items.count == packing.max_items
  claim @continues(old self)
  claim every goal: Goal {
    if (old self).owes_from_array(goal, slot, items)
        and goal.route.steps.get(@route.steps.size) is some(:item(index))
        and slots_into(items.shape.form, goal.route.steps, @route.steps.size + 1) is none {
      covers(result, index)
    }
  }

  // Without this step, the proof takes a long search.
  proof @old_parts_are_not_owed(items.shape)
  if @is_done_with(items.shape) { return single_items(@pass.expect_new_keys().lists.indexes) }
  @likely_items(slot, first, items)
}

inline fn Search.keys_to_try(
  edit self,
  key_type: Scalar,
  value: Frozen<Shape>,
) -> Frozen<List<Word>> {
  claim @continues(old self)
  claim every goal: Goal {
    every slot: Word {
      if (old self).owes_from_map(goal, slot, key_type, value)
          and goal.route.steps.get(@route.steps.size) is some(:key(key)) {
        result.value.has(key)
      }
    }
  }

  if @is_done_with(value) { @new_keys_of_type(key_type) } else { @keys_of_type(key_type) }
}

// Whether the old entries or items here, which have this shape, have nothing new in them.
inline fn Search.is_done_with(edit self, shape: Frozen<Shape>) -> Bool {
  claim @continues(old self)
  claim if result {
    @pass.retraces(@route.steps) and @scope().is_settled(@pass.new_keys(), shape)
  }

  @pass.is_retracing(@route) and not @has_room_for_new_key(shape)
}

// Whether a search of such a value could come to a map or an array in which to try a new key.
fn Search.has_room_for_new_key(edit self, shape: Frozen<Shape>) -> Bool {
  claim @continues(old self)
  claim result or @scope().is_settled(@pass.new_keys(), shape)

  proof @scope().settles(@pass.new_keys(), shape)
  if not shape.has_derived_slots { return false }
  match shape.form {
    :scalar(_) => false
    :record(fields) => {
      for at, field in fields {
        invariant @continues(old self)
        invariant every done in fields[..at] { @scope().is_settled(@pass.new_keys(), done.shape) }

        if @has_room_for_new_key(field.shape) { return true }
      }

      false
    }
    :fixed_array(items) => @has_room_for_new_key(items.shape)
    :growing_array(items) => {
      if not items.shape.has_derived_slots { return false }

      // If the search may try no item, then looking inside one could cost far more than it does.
      if @reach == 0 and @known_lists.indexes.is_empty() { return true }
      @pass.expect_new_keys().lists.indexes.size > 0 or @has_room_for_new_key(items.shape)
    }
    :mapping(key_type, value) => @new_keys_of_type(key_type).value.size > 0
      or (@keys_of_type(key_type).value.size > 0 and @has_room_for_new_key(value))
  }
}

inline fn Search.keys_of_type(edit self, key_type: Scalar) -> Frozen<List<Word>> {
  claim @continues(old self) and has_every_key(result.value, key_type, @known)

  @known_lists.to_try(key_type, @known.all)
}

fn Search.new_keys_of_type(edit self, key_type: Scalar) -> Frozen<List<Word>> {
  claim @continues(old self) and has_every_new_key(result.value, key_type, @pass.new_keys())

  edit new_keys = @pass.expect_new_keys()
  new_keys.lists.of_type(key_type, new_keys.all)
}

fn Pass.expect_new_keys(self) -> edit NewKeys {
  :later_round(_, new_keys) = edit self else panic("only a later round retraces")
  new_keys
}
