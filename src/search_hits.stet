// What a search leaves behind, which is the regions that hold each sought slot. Once it's over, a
// report splits those into the fields and items that claim the slot.
part of search

type Region { route: Route, content: Content }
type Content = value(Frozen<Shape>) | items(Items)

fn Content.slots(self) -> Int {
  match self {
    :value(shape) => shape.slots()
    :items(items) => items.slots()
  }
}

// A sought slot is `distance` slots after a region's first.
type Hit { region: Int, distance: Int }

pub type Hits { regions: List<Region>, by_slot: List<List<Hit>> }

fn Hits.new(slots: Size) -> Hits {
  Hits { regions: [], by_slot: List.filled(slots, List<Hit>()) }
}

pub fn Hits.is_claimed(self, index: Int) -> Bool { not @by_slot[index].is_empty() }

// Lists the claims on one of the written slots, a region at a time, in the order of the search.
pub fn Hits.claims_on(self, index: Int, slot: Word, declared: Layout) -> List<Claim> {
  claim every made in result {
    made.route.locate(declared) is some(place) and place.slot == slot
  }

  // Every variable that a region has in the slot is listed.
  claim every target: Route {
    if @has(index, target, 0) {
      any made in result { made.route == target }
    }
  }

  var tenants = List<Route>()
  for at, hit in @by_slot[index] {
    invariant every target: Route {
      if any done in @by_slot[index][..at] { done.leads_to(target, 0, @regions) } {
        tenants.has(target)
      }
    }

    region = @regions[hit.region]
    var route = copy region.route
    match region.content {
      :value(shape) => add_tenants(shape.form, hit.distance, edit route, edit tenants)
      :items(items) => add_item_tenants(items, hit.distance, edit route, edit tenants)
    }
  }

  var claims = List<Claim>()
  spec routes_found = tenants
  for at, route in take tenants {
    invariant claims.size == at and every i in 0..at { claims[i].route == routes_found[i] }

    claims.push(Claim.derive(route, declared, slot) else panic("a route missed its slot"))
  }

  claims
}

// Adds a route for each part of a value that's `distance` slots into it.
fn add_tenants(form: Form, distance: Int, edit route: Route, edit tenants: List<Route>) {
  proved require if form is :record(fields) { shapes.are_packed(fields) }
  claim route == old route and (old tenants).is_prefix_of(tenants)
  claim every target: Route {
    if is_tenant(target, route, form, distance) { tenants.has(target) }
  }

  match form {
    :scalar(_) | :growing_array(_) | :mapping(_, _) => tenants.push(route)
    :fixed_array(items) => add_item_tenants(items, distance, edit route, edit tenants)
    :record(fields) => {
      (from, to) = shapes.fields_in_slots(fields, distance, distance + 1)
      prove every target: Route {
        if is_tenant(target, route, form, distance) {
          target.steps.get(route.steps.size) is some(:field(i)) and from <= i < to
        }
      } by {
        if target.steps.get(route.steps.size) is some(:field(i)) and fields.get(i) is some(field) {
          stays_within(field.shape, target.steps, route.steps.size + 1)
        }
      }

      for index in from..to {
        invariant every target: Route {
          if is_tenant(target, route, form, distance)
              and target.steps[route.steps.size] is :field(i)
              and i < index {
            tenants.has(target)
          }
        }

        field = fields[index]
        route.steps.push(:field(index))
        add_tenants(field.shape.form, distance - field.position.slot, edit route, edit tenants)
        _ = route.steps.pop()
      }
    }
  }
}

fn add_item_tenants(items: Items, distance: Int, edit route: Route, edit tenants: List<Route>) {
  claim route == old route and (old tenants).is_prefix_of(tenants)
  claim every target: Route {
    if is_tenant(target, route, :fixed_array(items), distance) { tenants.has(target) }
  }

  (from, to) = packing.items_in_slot(items.shape.size, items.count, distance)
  prove every target: Route {
    if is_tenant(target, route, :fixed_array(items), distance) {
      target.steps.get(route.steps.size) is some(:item(i)) and from <= i < to
    }
  } by {
    stays_within(items.shape, target.steps, route.steps.size + 1)
  }

  for index in from..to {
    invariant every target: Route {
      if is_tenant(target, route, :fixed_array(items), distance)
          and target.steps[route.steps.size] is :item(i)
          and i < index {
        tenants.has(target)
      }
    }

    start = packing.item_position(items.shape.size, index).slot
    route.steps.push(:item(index))
    add_tenants(items.shape.form, distance - start, edit route, edit tenants)
    _ = route.steps.pop()
  }
}
