// Finds the map entries and array items that lie on declared variables, with no writes to go by.
//
// A region overlaps a module just when it has the module's last slot, or ends a little below it. So
// the search only looks for each module's last slot, and a large module costs no more than a small.
part of search

// For each of a module's variables, the entries and items that have any of its slots. They're in
// the order of the search, and only the lowest such item of an array is listed.
pub data Overlaps { by_variable: List<List<Route>> }

pub fn find_overlaps(declared: Layout, known: Keys, reach: Reach) -> List<Overlaps> {
  sought = WrittenSlots.of_slots(declared.modules.map(module => module.last_slot()))
  margin = declared.modules.map(module => module.shape.slots() - 1).max() else return []
  no_writes = WrittenSlots([])
  var search = Search(sought, margin, written: no_writes, known, reach)
  for index, module in declared.modules {
    search.route.module = index
    search.visit_derived(module.base, module.shape)
  }

  var all = List<Overlaps>()
  for index, module in declared.modules {
    all.push(search.found.overlaps_of(sought.slot_of_write[index], module, declared))
  }

  all
}

// The module's last slot is the sought one at `index`.
fn Found.overlaps_of(self, index: Int, module: Module, declared: Layout) -> Overlaps {
  variables = module.variables()
  var by_variable = List.filled(variables.size, List<Route>())
  for hit in @hits_by_slot[index] {
    region = @regions[hit.region]

    // This counts from the module's base, and is negative if the region starts below that.
    start = module.shape.slots() - 1 - hit.distance
    (from, to) = shapes.fields_in_slots(variables, start, start + region.content.slots())
    for at in from..to {
      variable = variables[at]
      route = region.route_at(max(variable.position.slot - start, 0))

      // As in a report, a name is derived again from its module's base before it's shown.
      named = route.locate(declared) else panic("a region's route can be followed")
      if not named.shares_a_slot(routes.inside(module.base, variable.position, variable.shape)) {
        panic("a route missed its variable")
      }

      by_variable[at].push(route)
    }
  }

  Overlaps { by_variable }
}

// The whole of an entry, or the lowest item that has bytes `distance` slots into an array.
fn Region.route_at(self, distance: Int) -> Route {
  var route = copy @route
  if @content is :items(items) {
    route.steps.push(:item(packing.items_in_slot(items.shape.size, items.count, distance).0))
  }

  route
}
