// When a change or a whole write gets a warning, and what the warning says.
import ./attribution { Claim }
import ./layout { Layout }
import ./lengths
import ./packing { ItemIndex }
import ./routes { Route }
import ./shapes
import ./writes { Write }
import ./written { WrittenSlots }

// These go under a change, and keep it from being folded.
pub type Warning = past_end(index: ItemIndex, longest: u32) | underflow | invalid_bool

// A length that grows by this much in one write is likelier to have wrapped around below zero.
const underflow_growth = 1 << 31

pub fn Warning.line(self) -> Text {
  match self {
    :past_end(index, longest) =>
      "    !! item {index} is past the end: the array's length is at most {longest}\n"
    :underflow => "    !! the length may have underflowed\n"
    :invalid_bool => "    !! a bool can only be 0 or 1\n"
  }
}

// Whether the route's step at `depth` is item `index` of a growing array, and `longest` is the
// greatest length in the writes to that array's slot around the write at `at`.
spec fn is_judged_by(
  longest: Int,
  index: Int,
  route: Route,
  depth: Int,
  at: Int,
  declared: Layout,
  all: [Write],
) -> Bool {
  route.steps.get(depth) is some(:item(item))
    and item == index
    and route.place_after(depth, declared) is some(array)
    and array.shape.form is :growing_array(_)
    and lengths.is_longest_around(longest, array.slot, at, all)
}

// `write` is the one at position `at`, and it changed `owner`.
pub fn for_change(
  owner: Claim,
  write: Write,
  at: Int,
  declared: Layout,
  written: WrittenSlots,
) -> List<Warning> {
  // An item is judged by the two writes to its array's length around it, and by no others.
  claim every index: ItemIndex {
    every longest: u32 {
      result.has(:past_end(index, longest))
        == (index >= longest and any depth in 0..owner.route.steps.size {
          is_judged_by(longest, index, owner.route, depth, at, declared, written.writes)
        })
    }
  }

  spec growth = little_endian(write.after.bytes()[..4]) - little_endian(write.before.bytes()[..4])
  claim result.has(:underflow) == (owner.role is :array_length and growth >= 2_147_483_648)
  claim result.has(:invalid_bool)
    == (owner.role is :value(scalar)
      and scalar.kind is :boolean
      and write.after.bytes()[owner.offset] is not 0 | 1)

  route = owner.route
  var found = List<Warning>()
  if route.steps.any(step => step is :item(_)) {
    var place = routes.module_place(declared.modules[route.module])
    for done, step in route.steps {
      invariant identical(route.place_after(done, declared), some(place))
      invariant every warning in found { warning is :past_end(_, _) }
      invariant every index: ItemIndex {
        every longest: u32 {
          found.has(:past_end(index, longest))
            == (index >= longest and any depth in 0..done {
              is_judged_by(longest, index, route, depth, at, declared, written.writes)
            })
        }
      }

      // A push may write its item before the new length, and a pop after it, so both sides count.
      if place.shape.form is :growing_array(_)
          and step is :item(index)
          and lengths.longest_around(place.slot, at, written) is some(longest)
          and index >= longest {
        found.push(:past_end(index, longest))
      }

      place = place.follow(step) else panic("a claim's route can be followed")
    }
  }

  if owner.role is :array_length
      and Int(shapes.length_in(write.after)) - shapes.length_in(write.before) >= underflow_growth {
    found.push(:underflow)
  }

  if owner.scalar()?.kind == :boolean and write.after.byte(owner.offset) > 1 {
    found.push(:invalid_bool)
  }

  found
}

// If a slot changed between two of its writes, then the list is missing one, or is out of order.
// That's about a whole write, so it doesn't keep the write's changes from being folded.
pub data Discontinuity { previous_line: Int }

pub fn Discontinuity.line(self) -> Text {
  "  !! the old value isn't what line {@previous_line} left in this slot\n"
}

// Each write's warning, if it has one. These lookups are scattered over memory, so they're quicker
// in a loop of their own than between the lines of a report.
pub fn for_writes(written: WrittenSlots) -> List<Discontinuity?> {
  var latest_by_slot = List<Int?>(), by_write = List<Discontinuity?>()
  latest_by_slot.grow_to(written.slots.size, none)
  by_write.grow_to(written.writes.size, none)
  for at, write in written.writes {
    latest = replace(edit latest_by_slot[written.slot_of_write[at]], at) else continue
    previous = written.writes[latest]
    if write.before != previous.after {
      by_write[at] = Discontinuity { previous_line: previous.line_number }
    }
  }

  by_write
}
