// Joining two copies of a set, a map or a list, which both began from `base`.

// Adds what `unsaved` has added, and removes what it has removed.
pub fn join_set<T: Key + Copy + Owned>(edit saved: Set<T>, base: Set<T>, unsaved: Set<T>) {
  claim every item: T {
    saved.has(item)
      == if unsaved.has(item) == base.has(item) { (old saved).has(item) } else { unsaved.has(item) }
  }

  saved.retain(item => unsaved.has(item) or not base.has(item))
  for item in unsaved {
    if not base.has(item) { saved.add(item) }
  }
}

// Takes each of `unsaved`'s entries, unless the saved one has changed.
pub fn join_map<K: Key + Copy + Owned, V: Equal + Copy + Owned>(
  edit saved: Map<K, V>,
  base: Map<K, V>,
  unsaved: Map<K, V>,
) {
  claim every key: K {
    is_taken = unsaved.has(key) and (old saved).get(key) == base.get(key)
    identical(saved.get(key), if is_taken { unsaved.get(key) } else { (old saved).get(key) })
  }

  for key, value in unsaved {
    if saved.get(key) == base.get(key) { saved[key] = value }
  }
}

// Adds the items that only `unsaved` has to the end.
pub fn join_list<T: Equal + Copy + Owned>(edit saved: List<T>, unsaved: [T]) {
  claim every item: T {
    saved.has(item) == ((old saved).has(item) or unsaved.has(item))
  }

  claim if has_no_repeats(old saved) { has_no_repeats(saved) }

  for item in unsaved {
    if not saved.has(item) { saved.push(item) }
  }
}

spec fn has_no_repeats<T: Equal>(items: [T]) -> Bool {
  every later in 0..items.size { not items[..later].has(items[later]) }
}
