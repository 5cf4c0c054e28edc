// Runs one search again and again as keys are found. It keeps what it has worked out, so a round
// only pays for its own new keys, and not for the writes or the keys that came before.
part of search

pub fn Search.for_rounds(
  written: WrittenSlots,
  listed: Keys,
  reach: Reach,
  take wanted_maps: Set<Fingerprint>,
) -> Search {
  claim identical(result.scope(), Scope { known: listed, writes: written.writes, reach })
  claim identical(result.written, written) and every declared: Layout { result.is_ready(declared) }

  Search(sought: written, margin: 0, written, listed, reach, Round { wanted_maps })
}

// Begins the next round. `new_keys` aren't known yet.
pub fn Search.add_keys(edit self, take new_keys: Set<Word>) {
  claim (old self).scope().is_within(@scope()) and identical(@written, old @written)
  claim every declared: Layout {
    if (old self).is_finished(declared) { @is_ready(declared) }
  }

  claim every key: Word {
    @known.all.has(key) == ((old @known).all.has(key) or (old new_keys).has(key))
  }

  spec earlier = @scope()
  @known.add_all(new_keys)
  @known_lists.extend(new_keys, proof_only(@known.all))
  @new_lists = KeyLists(new_keys)
  @hits.maps.clear()
  edit round = @round else panic("only a search for keys has rounds")
  round.new_keys = new_keys

  prove every declared: Layout {
    if (old self).is_finished(declared) { @is_ready(declared) }
  } by {
    if @scope().before(@round) is some(before) {
      more_keys_lose_no_variable(before, earlier, declared)
    }
  }
}
