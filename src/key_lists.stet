// Sorts a set of keys by where they can be tried: as an array's indexes, and in each type of map.
import ./packing { ItemIndex }
import ./shapes { Scalar }
import ./word { Word }

// The set may be large, so this keeps no copy of it, and only makes a type's list when it's asked.
pub type KeyLists {
  pub readonly keys: ProofOnly<Set<Word>>,
  pub readonly indexes: List<ItemIndex>,
  by_type: Map<Scalar, Frozen<List<Word>>>,
  both_bools: Frozen<List<Word>>,
}
  claim @both_bools.value.has(Word.of(0)) and @both_bools.value.has(Word.of(1))
  claim every index: ItemIndex {
    if @keys.has(Word.of(u64(index))) { @indexes.has(index) }
  }
  claim every key_type, list in @by_type { has_all_that_fit(list.value, key_type, @keys) }

pub spec fn has_all_that_fit(list: [Word], key_type: Scalar, keys: Set<Word>) -> Bool {
  every key in keys {
    if key_type.holds(key) { list.has(key) }
  }
}

pub fn KeyLists.new(keys: Set<Word>) -> KeyLists {
  claim identical(result.keys, keys)

  both_bools = Frozen.of([Word.of(0), Word.of(1)].list())
  KeyLists { keys: proof_only(keys), indexes: index_keys(keys), by_type: Map(), both_bools }
}

pub inline fn KeyLists.of_type(edit self, key_type: Scalar, keys: Set<Word>) -> Frozen<List<Word>> {
  proved require identical(keys, @keys)
  claim identical(@keys, keys) and has_all_that_fit(result.value, key_type, keys)

  @by_type.get_or_insert_by(key_type, () => Frozen.of(keys_that_fit(key_type, keys)))
}

// The keys to try in a map. A bool has just two values, so neither has to be in the set.
pub inline fn KeyLists.to_try(edit self, key_type: Scalar, keys: Set<Word>) -> Frozen<List<Word>> {
  proved require identical(keys, @keys)
  claim identical(@keys, keys)
  claim every key: Word {
    if key_type.holds(key) and (key_type.kind is :boolean or keys.has(key)) {
      result.value.has(key)
    }
  }

  if key_type.kind is :boolean { @both_bools } else { @of_type(key_type, keys) }
}

// Catches up with a set that has just gained the keys `added`, at a cost for only those.
pub fn KeyLists.extend(edit self, added: Set<Word>, grown: ProofOnly<Set<Word>>) {
  proved require every key in grown { @keys.has(key) or added.has(key) }
  claim identical(@keys, grown)

  @keys = grown
  added_indexes = index_keys(added)
  @indexes.extend(added_indexes)
  prove every index in old @indexes { @indexes.has(index) }
  prove every index in added_indexes { @indexes.has(index) }
  add_to_lists(edit @by_type, added)
}

fn add_to_lists(edit by_type: Map<Scalar, Frozen<List<Word>>>, added: Set<Word>) {
  claim every key_type, list in by_type {
    (old by_type).get(key_type) is some(earlier)
      and earlier.value.is_prefix_of(list.value)
      and has_all_that_fit(list.value, key_type, added)
  }

  for key_type, edit list in by_type {
    fitting = keys_that_fit(key_type, added)
    list.edit_value(keys => keys.extend(fitting))
  }
}

// A key could also be an array's index, if it's small enough.
pub fn as_index(key: Word) -> ItemIndex? { ItemIndex.of(try key.to_int()) }

fn index_keys(keys: Set<Word>) -> List<ItemIndex> {
  claim every index: ItemIndex {
    if keys.has(Word.of(u64(index))) { result.has(index) }
  }

  keys.keys().filter_map(key => as_index(key))
}

fn keys_that_fit(key_type: Scalar, keys: Set<Word>) -> List<Word> {
  claim has_all_that_fit(result, key_type, keys)

  keys.filter(key => key_type.holds(key)).keys()
}
