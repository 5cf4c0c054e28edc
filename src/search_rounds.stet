// Searches again and again as keys are found. It keeps what it has worked out, so a round only pays
// for its own new keys, and not for the writes or the keys that came before.
part of search

// A Search only borrows its keys, so this owns them as they grow, and makes one for each round.
pub type IncrementalSearch {
  pub readonly written: read WrittenSlots,
  pub readonly known: Keys,
  known_lists: KeyLists,
  reach: Reach,
  pass: Pass,
  pub readonly hits: Hits,
}
  claim identical(@known_lists.keys, @known.all)
  claim @pass.has_hints_for(Scope { known: @known, writes: @written.writes, reach: @reach })

pub fn IncrementalSearch.new(
  written: WrittenSlots,
  listed: Keys,
  reach: Reach,
  take wanted_maps: Set<Fingerprint>,
) -> IncrementalSearch {
  claim identical(result.scope(), Scope { known: listed, writes: written.writes, reach })
  claim identical(result.written, written) and every declared: Layout { result.is_ready(declared) }

  IncrementalSearch {
    written,
    known: listed,
    known_lists: KeyLists(listed.all),
    reach,
    pass: :first_round(Notes { wanted_maps }),
    hits: Hits(written.slots.size),
  }
}

// Returns the wanted maps that this round was the first to reach, in the order in which `explain`
// lists their entries.
pub fn IncrementalSearch.run_round(edit self, declared: Layout) -> List<ReachedMap> {
  proved require @is_ready(declared)
  claim identical(@scope(), (old self).scope()) and identical(@written, old @written)
  claim @is_finished(declared)

  // What's kept between rounds is moved into the search and back, since a copy would be slow.
  var search = Search {
    sought: @written,
    margin: 0,
    written: @written,
    known: @known,
    known_lists: replace(edit @known_lists, KeyLists(Set())),
    reach: @reach,
    pass: replace(edit @pass, :plain),
    hits: replace(edit @hits, Hits(slots: 0)),
  }

  search.visit_modules(declared)
  Search { known_lists, pass, hits, .. } = take search
  @known_lists = known_lists
  @pass = pass
  @hits = hits
  @pass.take_reached_maps()
}

// `new_keys` aren't known yet.
pub fn IncrementalSearch.begin_next_round(edit self, take new_keys: Set<Word>) {
  claim (old self).scope().is_within(@scope()) and identical(@written, old @written)
  claim every declared: Layout {
    if (old self).is_finished(declared) { @is_ready(declared) }
  }

  claim every key: Word {
    @known.all.has(key) == ((old @known).all.has(key) or (old new_keys).has(key))
  }

  spec earlier = @scope()
  @known.add_all(new_keys)
  @known_lists.extend(new_keys, proof_only(@known.all))
  @pass = replace(edit @pass, :plain).next_round(new_keys)

  prove every declared: Layout {
    if (old self).is_finished(declared) { @is_ready(declared) }
  } by {
    if @scope().before(@pass.new_keys()) is some(before) {
      more_keys_lose_no_variable(before, earlier, declared)
    }
  }
}
