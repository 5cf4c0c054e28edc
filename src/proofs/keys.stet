// Lemmas about how keys and values are written.
part of keys

proof fn name_goes_by_number(known: Keys, key: Word) {
  claim known.name_of(key.number()) == known.names.get(key)

  prove every entry in known.names.entry_list() {
    (entry.key.number() == key.number()) == (entry.key == key)
  }
}
