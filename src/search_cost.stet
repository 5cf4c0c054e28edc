// Counts what a search would visit, without searching, so that a long one can be announced.
import ./key_lists
import ./keys { Keys }
import ./layout { Layout }
import ./search { Reach }
import ./shapes { Scalar, Shape }
import ./word { Word }

const long_search = 1_000_000_000

// Counting stops just past the limit, since the true count can have hundreds of digits.
type Visits = Int where 0 <= it <= long_search + 1

fn capped(count: Int) -> Visits { min(count, long_search + 1) }

// Keys with the same sign and as many bits fit the same types, so one can stand for them all.
type KeyGroup { sample: Word, size: Int }

pub type Counter {
  reach: Reach,
  counted_keys: Int = 0,
  key_groups: Map<(Bool, Int), KeyGroup> = Map(),
  searched_items: Int,  // How many of a growing array's items are searched inside.
  keys_by_type: Map<Scalar, Int> = Map(),
  slow_variables: Set<Text> = Set(),

  // A struct may use another twice, and so on down, so each is only counted once.
  visits_by_struct: Map<Text, Visits> = Map(),
}

pub fn Counter.new(reach: Reach) -> Counter { Counter { reach, searched_items: reach } }

// Counts the keys that were added to the end of `known` since the last time.
fn Counter.catch_up(edit self, known: Keys) {
  for at in @counted_keys..known.all.size {
    key = known.all.key_at(at)
    kind = (key.is_negative(), key.significant_bits())
    @key_groups.get_or_insert(kind, KeyGroup { sample: key, size: 0 }).size += 1
    if key_lists.as_index(key) is some(index) and index >= @reach { @searched_items += 1 }
  }

  @counted_keys = known.all.size
  @keys_by_type.clear()
  @visits_by_struct.clear()
}

// The names of the declared variables that may take long to search, in their order, without those
// that an earlier call gave. `known` has to start with that call's keys.
pub fn Counter.newly_slow_variables(edit self, declared: Layout, known: Keys) -> List<Text> {
  @catch_up(known)
  var names = List<Text>()
  for module in declared.modules {
    for variable in module.variables() {
      if @visits_in(variable.shape) <= long_search { continue }
      name = "{module.name()}.{variable.name}"
      if @slow_variables.add(name) { names.push(name) }
    }
  }

  names
}

// How many entries, and items that hold maps or growing arrays, are searched with no writes.
fn Counter.visits_in(edit self, shape: Shape) -> Visits {
  match shape.form {
    :scalar(_) => 0
    :record(fields) => {
      if @visits_by_struct.get(shape.name) is some(visits) { return visits }
      var total: Visits = 0
      for field in fields { total = capped(total + @visits_in(field.shape)) }
      @visits_by_struct[shape.name] = total
      total
    }
    :fixed_array(items) => @visits_in_items(items.count, items.shape)
    :growing_array(items) => @visits_in_items(@searched_items, items.shape)
    :mapping(key_type, value) => capped(@count_keys(key_type) * (1 + @visits_in(value)))
  }
}

fn Counter.visits_in_items(edit self, count: Int, item: Shape) -> Visits {
  if item.has_derived_slots { capped(count * (1 + @visits_in(item))) } else { 0 }
}

fn Counter.count_keys(edit self, key_type: Scalar) -> Int {
  if key_type.kind is :boolean { return 2 }
  @keys_by_type.get_or_insert_by(key_type, () => {
    @key_groups.values().sum(group => if key_type.holds(group.sample) { group.size } else { 0 })
  })
}
