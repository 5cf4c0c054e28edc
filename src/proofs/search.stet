// The terms that the search's helpers use in their claims, and the lemmas about them.
part of search

// How many slots into a value the steps from `at` on end. It's none if they go through a map or a
// growing array, or stop short at a struct or a fixed array.
spec fn slots_into(form: Form, steps: [Step], at: Int) -> Int? {
  decreases steps.size - at

  step = steps.get(at) else return if form is :record(_) | :fixed_array(_) { none } else { 0 }
  match (form, step) {
    (:record(fields), :field(index)) => {
      field = try fields.get(index)
      rest = try slots_into(field.shape.form, steps, at + 1)
      field.position.slot + rest
    }
    (:fixed_array(items), :item(index)) if index < items.count => {
      rest = try slots_into(items.shape.form, steps, at + 1)
      packing.item_position(items.shape.size, index).slot + rest
    }
    else => none
  }
}

proof fn stays_within(shape: Shape, steps: [Step], at: Int) {
  claim if slots_into(shape.form, steps, at) is some(distance) { 0 <= distance < shape.slots() }
  decreases steps.size - at

  match (shape.form, steps.get(at)) {
    (:record(fields), some(:field(index))) => if fields.get(index) is some(field) {
      stays_within(field.shape, steps, at + 1)
    }
    (:fixed_array(items), some(_)) => stays_within(items.shape, steps, at + 1)
    else => {}
  }
}

spec fn starts_with(target: Route, start: Route) -> Bool {
  target.module == start.module and start.steps.is_prefix_of(target.steps)
}

// Whether `target` is a part of the value at `start`, and is `distance` slots into it.
spec fn is_tenant(target: Route, start: Route, form: Form, distance: Int) -> Bool {
  starts_with(target, start) and slots_into(form, target.steps, start.steps.size) == distance
}

spec fn Content.form(self) -> Form {
  match self {
    :value(shape) => shape.form
    :items(items) => :fixed_array(items)
  }
}

spec fn Hit.leads_to(self, target: Route, regions: [Region]) -> Bool {
  regions.get(@region) is some(region)
    and is_tenant(target, region.route, region.content.form(), @distance)
}

// Whether a region has been noted that puts `target` in the written slot at `index`.
pub spec fn Found.has(self, index: Int, target: Route) -> Bool {
  @hits_by_slot.get(index) is some(hits) and any hit in hits { hit.leads_to(target, @regions) }
}
