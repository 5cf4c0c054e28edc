// Finds the map entries and array items that lie on declared variables, with no writes to go by.
//
// A region can only overlap a module if it has the module's last slot, or ends at most the module's
// size below it. So the search looks for just those slots, and a large module costs nothing extra.
part of search

// For each of a module's variables, the entries and items that have any of its slots. They're in
// the order of the search, and only the lowest such item of an array is listed.
pub data Overlaps { by_variable: List<List<Route>> }

pub fn find_overlaps(declared: Layout, known: Keys, reach: Reach) -> List<Overlaps> {
  claim result.size == declared.modules.size
  claim every index, module in declared.modules { result[index].are_real(module, declared) }

  spec scope = Scope { known, writes: [], reach }
  claim every index, module in declared.modules { result[index].has_all(scope, module, declared) }

  last_slots = writes.blanks_at(declared.modules.map(module => module.last_slot()))
  sought = WrittenSlots(last_slots)
  margin = declared.modules.map(module => module.shape.slots() - 1).max() else return []
  no_writes = WrittenSlots([])
  var search = Search(sought, margin, written: no_writes, known, reach)
  for index, module in declared.modules {
    invariant search.route.steps.size == 0
      and identical(search.sought, sought)
      and search.margin == margin
      and search.pass.new_keys() is none
      and identical(search.scope(), scope)
    invariant every goal: Goal {
      if goal.route.module < index
          and search.seeks(goal)
          and scope.has(goal.route, goal.end, declared)
          and is_derived(goal.route, declared) {
        search.hits.meets(goal)
      }
    }

    search.route.module = index
    search.visit_derived(module.base, module.shape)
  }

  var all = List<Overlaps>()
  for index, module in declared.modules {
    invariant all.size == index
    invariant every i in 0..index { all[i].has_all(scope, declared.modules[i], declared) }

    last = sought.slot_of_write[index]
    proof search.seeks_every_slot(module, last)
    prove every target: Route {
      every offset in 0..module.shape.slots() {
        spec end = module.base.plus(offset)
        spec gap = module.shape.slots() - 1 - offset
        if scope.has(target, end, declared) and is_derived(target, declared) {
          search.hits.meets(Goal { route: target, end, index: last, gap })
        }
      }
    }

    all.push(search.hits.overlaps_of(last, module, declared))
  }

  all
}

// The module's last slot is the sought one at `index`.
fn Hits.overlaps_of(self, index: Int, module: Module, declared: Layout) -> Overlaps {
  claim result.are_real(module, declared)
  claim every target: Route {
    every offset: Int {
      if @has(index, target, module.shape.slots() - 1 - offset) {
        result.shows(target, offset, module)
      }
    }
  }

  last = module.shape.slots() - 1
  var overlaps = Overlaps { by_variable: List.filled(module.variables().size, List<Route>()) }
  for at, hit in @by_slot[index] {
    invariant overlaps.are_real(module, declared)
    invariant every target: Route {
      every offset: Int {
        if any done in @by_slot[index][..at] { done.leads_to(target, last - offset, @regions) } {
          overlaps.shows(target, offset, module)
        }
      }
    }

    overlaps.add(@regions[hit.region], last - hit.distance, module, declared)
  }

  overlaps
}

// The region starts `start` slots into the module, which is negative if it starts below it.
fn Overlaps.add(edit self, region: Region, start: Int, module: Module, declared: Layout) {
  proved require @are_real(module, declared)
  claim @are_real(module, declared)
  claim every target: Route {
    every offset: Int {
      if (old self).shows(target, offset, module)
          or is_tenant(target, region.route, region.content.form(), offset - start) {
        @shows(target, offset, module)
      }
    }
  }

  variables = module.variables()
  (from, to) = shapes.fields_in_slots(variables, start, start + region.content.slots())
  for at in from..to {
    invariant every i in from..at {
      @by_variable[i].last() is some(name) and region.is_named(name)
    }

    variable = variables[at]
    route = region.route_at(max(variable.position.slot - start, 0))

    // As in a report, a name is derived again from its module's base before it's shown.
    place = route.locate(declared) else panic("a region's route can be followed")
    if not place.shares_a_slot(routes.variable_place(module, variable)) {
      panic("a route missed its variable")
    }

    @by_variable[at].push(route)
  }

  proof region.tenants_stay_within()
}

// The whole of an entry, or the lowest item that has bytes `distance` slots into an array.
fn Region.route_at(self, distance: Int) -> Route {
  claim @is_named(result)

  var route = copy @route
  if @content is :items(items) {
    route.steps.push(:item(packing.items_in_slot(items.shape.size, items.count, distance).0))
  }

  route
}
