// Runs one search again and again as keys are found. It keeps what it has worked out, so a round
// only pays for its own new keys, and not for the writes or the keys that came before.
part of search

pub fn Search.for_rounds(
  written: WrittenSlots,
  listed: Keys,
  reach: Reach,
  take wanted_maps: Set<Fingerprint>,
) -> Search {
  claim identical(result.scope(), Scope { known: listed, writes: written.writes, reach })
  claim identical(result.written, written) and every declared: Layout { result.is_ready(declared) }

  Search(sought: written, margin: 0, written, listed, reach, Round { wanted_maps })
}

// Begins the next round. `new_keys` aren't known yet.
pub fn Search.add_keys(edit self, take new_keys: Set<Word>) {
  claim (old self).scope().is_within(@scope()) and identical(@written, old @written)
  claim every declared: Layout {
    if (old self).is_finished(declared) { @is_ready(declared) }
  }

  claim every key: Word {
    @known.all.has(key) == ((old @known).all.has(key) or (old new_keys).has(key))
  }

  for key in new_keys { _ = @known.add(key) }
  @new_index_keys = index_keys(new_keys)
  @index_keys.extend(@new_index_keys)
  for key_type, edit keys in @keys_by_type {
    if key_type.kind is :boolean { continue }
    keys.edit_value(list => list.extend(keys_that_fit(key_type, new_keys)))
  }

  @new_keys_by_type.clear()
  @found.maps.clear()
  edit round = @round else panic("only a search for keys has rounds")
  round.new_keys = new_keys
}
