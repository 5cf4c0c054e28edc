// Runs one search again and again as keys are found. It keeps what it has worked out, so a round
// only pays for its own new keys, and not for the writes or the keys that came before.
part of search

pub fn Search.for_rounds(
  written: WrittenSlots,
  listed: Keys,
  reach: Reach,
  take wanted_maps: Set<Fingerprint>,
) -> Search {
  claim identical(result.scope(), Scope { known: listed, writes: written.writes, reach })
  claim identical(result.written, written) and every declared: Layout { result.is_ready(declared) }

  var search = Search(sought: written, margin: 0, written, listed, reach)
  search.pass = :first_round(Notes { wanted_maps })
  search
}

// Begins the next round. `new_keys` aren't known yet.
pub fn Search.add_keys(edit self, take new_keys: Set<Word>) {
  claim (old self).scope().is_within(@scope()) and identical(@written, old @written)
  claim every declared: Layout {
    if (old self).is_finished(declared) { @is_ready(declared) }
  }

  claim every key: Word {
    @known.all.has(key) == ((old @known).all.has(key) or (old new_keys).has(key))
  }

  spec earlier = @scope()
  @known.add_all(new_keys)
  @known_lists.extend(new_keys, proof_only(@known.all))
  @pass = replace(edit @pass, :plain).next_round(new_keys)

  prove every declared: Layout {
    if (old self).is_finished(declared) { @is_ready(declared) }
  } by {
    if @scope().before(@pass.new_keys()) is some(before) {
      more_keys_lose_no_variable(before, earlier, declared)
    }
  }
}

// Returns the wanted maps that this round was the first to reach, in the order in which `explain`
// lists their entries.
pub fn Search.run_round(edit self, declared: Layout) -> List<ReachedMap> {
  proved require @is_ready(declared)
  claim identical(@scope(), (old self).scope()) and identical(@written, old @written)
  claim @is_finished(declared)

  @visit_modules(declared)
  edit notes = @pass.notes() else panic("a plain search has no rounds")
  replace(edit notes.reached_maps, [])
}
