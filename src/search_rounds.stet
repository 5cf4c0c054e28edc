// Runs one search again and again as keys are found. It keeps what it has worked out, so a round
// only pays for its own new keys, and not for the writes or the keys that came before.
part of search

pub fn Search.for_rounds(
  written: WrittenSlots,
  listed: Keys,
  reach: Reach,
  take wanted_maps: Set<Fingerprint>,
) -> Search {
  claim identical(result.scope(), Scope { known: listed, writes: written.writes, reach })
  claim identical(result.written, written) and every declared: Layout { result.is_ready(declared) }

  Search(sought: written, margin: 0, written, listed, reach, Round { wanted_maps })
}

// Begins the next round. `new_keys` aren't known yet.
pub fn Search.add_keys(edit self, take new_keys: Set<Word>) {
  claim (old self).scope().is_within(@scope()) and identical(@written, old @written)
  claim every declared: Layout {
    if (old self).is_finished(declared) { @is_ready(declared) }
  }

  claim every key: Word {
    @known.all.has(key) == ((old @known).all.has(key) or (old new_keys).has(key))
  }

  spec earlier = @scope()
  @known.add_all(new_keys)
  @new_index_keys = index_keys(new_keys)
  @index_keys.extend(@new_index_keys)
  prove every index in old @index_keys { @index_keys.has(index) }
  prove every index in @new_index_keys { @index_keys.has(index) }
  add_to_lists(edit @keys_by_type, new_keys)
  @new_keys_by_type.clear()
  @hits.maps.clear()
  edit round = @round else panic("only a search for keys has rounds")
  round.new_keys = new_keys

  prove every declared: Layout {
    if (old self).is_finished(declared) { @is_ready(declared) }
  } by {
    if @scope().before(@round) is some(before) {
      more_keys_lose_no_variable(before, earlier, declared)
    }
  }
}

fn add_to_lists(edit keys_by_type: Map<Scalar, Frozen<List<Word>>>, new_keys: Set<Word>) {
  claim every key_type, keys in keys_by_type {
    (old keys_by_type).get(key_type) is some(earlier)
      and earlier.value.is_prefix_of(keys.value)
      and every key in new_keys {
        if key_type.holds(key) and key_type.kind is not :boolean { keys.value.has(key) }
      }
  }

  for key_type, edit keys in keys_by_type {
    if key_type.kind is :boolean { continue }
    fitting = keys_that_fit(key_type, new_keys)
    keys.edit_value(list => list.extend(fitting))
  }
}
