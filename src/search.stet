// Finds every claim on the written slots, by deriving each place that the known keys lead to.
//
// A region is a run of slots with no mixing inside it: a module, a map's entry or a growing array's
// items. The search notes which regions hold a written slot, and only later splits those slots
// into fields, so a large array costs no more than a small one.
import ./attribution { Claim }
import ./keys { Keys }
import ./layout { Layout }
import ./mix
import ./packing { ItemIndex }
import ./routes { Place, Route, Step }
import ./shapes { Form, Items, Scalar, Shape }
import ./word { Word }
import ./written { WrittenSlots }

part proofs/search

// How many items to try at each end of a growing array whose items hold maps or growing arrays.
pub type Reach = Int where 0 <= it <= packing.max_items
pub const default_reach = 100

type Region { route: Route, content: Content }
type Content = value(Frozen<Shape>) | items(Items)

// A written slot is `distance` slots into a region.
type Hit { region: Int, distance: Int }

pub type Found { regions: List<Region>, hits_by_slot: List<List<Hit>> }

type Search {
  written: read WrittenSlots,
  known: read Keys,
  reach: Reach,
  index_keys: List<ItemIndex>,  // The known keys that could also be an array's indexes.
  keys_by_type: Map<Scalar, Frozen<List<Word>>>,
  route: Route,  // The route to the value that's being searched.
  found: Found,
}

pub fn run(declared: Layout, known: Keys, written: WrittenSlots, reach: Reach) -> Found {
  var search = Search {
    written,
    known,
    reach,
    index_keys: known.all.keys().filter_map(key => ItemIndex.of(try key.to_int())),
    keys_by_type: Map(),
    route: Route { module: 0, steps: [] },
    found: Found { regions: [], hits_by_slot: List.filled(written.slots.size, List<Hit>()) },
  }

  for index, module in declared.modules {
    search.route.module = index
    search.visit_value(module.base, module.shape)
  }

  take search.found
}

fn Search.visit_value(edit self, slot: Word, shape: Frozen<Shape>) {
  @note_region(slot, shape.slots(), :value(shape))
  @visit_derived(slot, shape)
}

fn Search.note_region(edit self, first: Word, slots: Int, content: Content) {
  nearby = @written.within(first, slots)
  if nearby.is_empty() { return }

  region = @found.regions.size
  @found.regions.push(Region { route: @route, content })
  for near in nearby {
    @found.hits_by_slot[near.index].push(Hit { region, distance: near.distance })
  }
}

// Visits the regions that are derived from the value at `slot`.
fn Search.visit_derived(edit self, slot: Word, shape: Shape) {
  if not shape.has_derived_slots { return }
  match shape.form {
    :scalar(_) => {}
    :record(fields) => for index, field in fields {
      @route.steps.push(:field(index))
      @visit_derived(slot.plus(field.position.slot), field.shape)
      _ = @route.steps.pop()
    }
    :fixed_array(items) => @visit_items(slot, items, 0, items.count)
    :growing_array(items) => @visit_growing_array(slot, items)
    :mapping(key_type, value) => @visit_entries(slot, key_type, value)
  }
}

fn Search.visit_growing_array(edit self, slot: Word, items: Items) {
  first = mix.first_item(slot)
  @note_region(first, items.slots(), :items(items))
  if not items.shape.has_derived_slots { return }

  // The ranges may overlap, and an item that was visited twice would compete with itself.
  var next = 0
  for (from, to) in @likely_items(slot, first, items).sorted() {
    @visit_items(first, items, max(from, next), to)
    next = max(next, to)
  }
}

// There are too many items to derive slots from them all, so this picks the ranges to try.
fn Search.likely_items(self, slot: Word, first: Word, items: Items) -> List<(Int, Int)> {
  var ranges: List<(Int, Int)> = [(0, @reach)]
  for length in @written.lengths_at(slot) { ranges.push((max(Int(length) - @reach, 0), length)) }
  for index in @index_keys { ranges.push((index, index + 1)) }
  for near in @written.within(first, items.slots()) {
    ranges.push(packing.items_in_slot(items.shape.size, items.count, near.distance))
  }

  ranges
}

fn Search.visit_items(edit self, first: Word, items: Items, from: Int, to: Int) {
  for index in from..to {
    @route.steps.push(:item(index))
    @visit_derived(first.plus(packing.item_position(items.shape.size, index).slot), items.shape)
    _ = @route.steps.pop()
  }
}

// Nearly all of a long search is spent in this loop, on entries that weren't written.
fn Search.visit_entries(edit self, slot: Word, key_type: Scalar, value: Frozen<Shape>) {
  mixer = mix.MapMixer(slot)
  candidates = @keys_of_type(key_type)
  for key in candidates.value {
    entry = mixer.entry(key)
    if value.has_derived_slots or @written.may_follow(entry) {
      @route.steps.push(:key(key))
      @visit_value(entry, value)
      _ = @route.steps.pop()
    }
  }
}

fn Search.keys_of_type(edit self, key_type: Scalar) -> Frozen<List<Word>> {
  @keys_by_type.get_or_insert_by(key_type, () => {
    if key_type.kind is :boolean { return Frozen.of([Word.of(0), Word.of(1)].list()) }
    Frozen.of(@known.all.filter(key => key_type.holds(key)).keys())
  })
}

// Lists the claims on one of the written slots, in the order of the declarations.
pub fn Found.claims_on(self, index: Int, slot: Word, declared: Layout) -> List<Claim> {
  claim every made in result {
    made.route.locate(declared) is some(place) and place.slot == slot
  }

  // Every variable that a region has in the slot is listed.
  claim every target: Route {
    if @has(index, target) {
      any made in result { made.route == target }
    }
  }

  var tenants = List<Route>()
  for at, hit in @hits_by_slot[index] {
    invariant every target: Route {
      if any done in @hits_by_slot[index][..at] { done.leads_to(target, @regions) } {
        tenants.has(target)
      }
    }

    region = @regions[hit.region]
    var route = copy region.route
    match region.content {
      :value(shape) => add_tenants(shape.form, hit.distance, edit route, edit tenants)
      :items(items) => add_item_tenants(items, hit.distance, edit route, edit tenants)
    }
  }

  var claims = List<Claim>()
  spec routes_found = tenants
  for at, route in take tenants {
    invariant claims.size == at and every i in 0..at { claims[i].route == routes_found[i] }

    claims.push(Claim.derive(route, declared, slot) else panic("a route missed its slot"))
  }

  claims
}

// Adds a route for each part of a value that's `distance` slots into it.
fn add_tenants(form: Form, distance: Int, edit route: Route, edit tenants: List<Route>) {
  proved require if form is :record(fields) { shapes.are_packed(fields) }
  claim route == old route and (old tenants).is_prefix_of(tenants)
  claim every target: Route {
    if is_tenant(target, route, form, distance) { tenants.has(target) }
  }

  match form {
    :scalar(_) | :growing_array(_) | :mapping(_, _) => tenants.push(route)
    :fixed_array(items) => add_item_tenants(items, distance, edit route, edit tenants)
    :record(fields) => {
      (from, to) = shapes.fields_in_slots(fields, distance, distance + 1)
      prove every target: Route {
        if is_tenant(target, route, form, distance) {
          target.steps.get(route.steps.size) is some(:field(i)) and from <= i < to
        }
      } by {
        if target.steps.get(route.steps.size) is some(:field(i)) and fields.get(i) is some(field) {
          stays_within(field.shape, target.steps, route.steps.size + 1)
        }
      }

      for index in from..to {
        invariant every target: Route {
          if is_tenant(target, route, form, distance)
              and target.steps[route.steps.size] is :field(i)
              and i < index {
            tenants.has(target)
          }
        }

        field = fields[index]
        route.steps.push(:field(index))
        add_tenants(field.shape.form, distance - field.position.slot, edit route, edit tenants)
        _ = route.steps.pop()
      }
    }
  }
}

fn add_item_tenants(items: Items, distance: Int, edit route: Route, edit tenants: List<Route>) {
  claim route == old route and (old tenants).is_prefix_of(tenants)
  claim every target: Route {
    if is_tenant(target, route, :fixed_array(items), distance) { tenants.has(target) }
  }

  (from, to) = packing.items_in_slot(items.shape.size, items.count, distance)
  prove every target: Route {
    if is_tenant(target, route, :fixed_array(items), distance) {
      target.steps.get(route.steps.size) is some(:item(i)) and from <= i < to
    }
  } by {
    stays_within(items.shape, target.steps, route.steps.size + 1)
  }

  for index in from..to {
    invariant every target: Route {
      if is_tenant(target, route, :fixed_array(items), distance)
          and target.steps[route.steps.size] is :item(i)
          and i < index {
        tenants.has(target)
      }
    }

    start = packing.item_position(items.shape.size, index).slot
    route.steps.push(:item(index))
    add_tenants(items.shape.form, distance - start, edit route, edit tenants)
    _ = route.steps.pop()
  }
}
