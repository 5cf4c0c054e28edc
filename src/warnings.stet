// The warnings that go under a change. Each keeps its change from being folded.
import ./attribution { Claim }
import ./layout { Layout }
import ./packing { ItemIndex }
import ./routes
import ./written { WrittenSlots }

pub type Warning = past_end(index: ItemIndex, longest: u32)

pub fn Warning.line(self) -> Text {
  match self {
    :past_end(index, longest) =>
      "    !! item {index} is past the end: the array's length is at most {longest}\n"
  }
}

// A push may write its item before the new length, and a pop after it. So an item is only past the
// end if it's beyond every length that the writes show.
pub fn for_change(owner: Claim, declared: Layout, written: WrittenSlots) -> List<Warning> {
  route = owner.route
  if not route.steps.any(step => step is :item(_)) { return [] }

  var place = routes.module_place(declared.modules[route.module]), found = List<Warning>()
  for step in route.steps {
    if place.shape.form is :growing_array(_)
        and step is :item(index)
        and written.lengths_at(place.slot).last() is some(longest)
        and index >= longest {
      found.push(:past_end(index, longest))
    }

    place = place.follow(step) else panic("a claim's route can be followed")
  }

  found
}
