// Shows that a probe reaches every entry, and that none is lost or repeated as they move.
part of index

spec fn has_slot<K: Plain, V: Plain>(slots: [Slot<K, V>], entry: Slot<K, V>) -> Bool {
  any at in 0..slots.size { identical(slots[at], entry) }
}

spec fn used_count<K: Plain + Equal, V: Plain>(slots: [Slot<K, V>], blank: K) -> Int {
  slots.count(slot => slot.key != blank)
}

// Whether a probe passes a slot on its way from one to another.
spec fn is_between(from: Int, at: Int, to: Int) -> Bool {
  if from <= to { from <= at < to } else { from <= at or at < to }
}

// No vacant slot lies between an entry and its home.
spec fn are_reachable<K: IndexKey + Plain + Equal, V: Plain>(
  slots: [Slot<K, V>],
  blank: K,
  seed: u64,
) -> Bool {
  slots.size <= 1 << 48 and every at in 0..slots.size {
    every vacant in 0..slots.size {
      if slots[at].key != blank and slots[vacant].key == blank {
        not is_between(home_of(slots[at].key, seed, slots.size), vacant, at)
      }
    }
  }
}

// No entry is in two slots, unless one of those is `gap`.
spec fn are_distinct<K: Plain + Equal, V: Plain>(slots: [Slot<K, V>], blank: K, gap: Int) -> Bool {
  every at in 0..slots.size {
    every other in 0..slots.size {
      at == other
        or at == gap
        or other == gap
        or slots[at].key == blank
        or not identical(slots[at], slots[other])
    }
  }
}

spec fn is_table<K: IndexKey + Plain + Equal, V: Plain>(
  slots: [Slot<K, V>],
  blank: K,
  seed: u64,
) -> Bool {
  opaque
  are_reachable(slots, blank, seed) and are_distinct(slots, blank, -1)
}

proof fn probe_ended<K: IndexKey + Plain + Equal, V: Plain>(
  slots: [Slot<K, V>],
  blank: K,
  seed: u64,
  key: K,
  vacant: Int,
) {
  require is_table(slots, blank, seed),
    0 <= vacant < slots.size <= 1 << 48,
    slots[vacant].key == blank
  claim every at in 0..slots.size {
    key == blank or slots[at].key != key or is_between(home_of(key, seed, slots.size), at, vacant)
  }

  unfold is_table(slots, blank, seed)
}

proof fn replaced<K: IndexKey + Plain + Equal, V: Plain>(
  before: [Slot<K, V>],
  slots: [Slot<K, V>],
  blank: K,
  seed: u64,
  at: Int,
) {
  require is_table(before, blank, seed), 0 <= at < before.size, slots.size == before.size
  require identical(slots, before.with_item_at(at, slots[at])), slots[at].key == before[at].key
  require every other in 0..slots.size { other == at or before[other].key != slots[at].key }
  claim is_table(slots, blank, seed) and used_count(slots, blank) == used_count(before, blank)
  claim every entry: Slot<K, V> {
    has_slot(slots, entry)
      == if entry.key == slots[at].key {
        identical(entry, slots[at])
      } else {
        has_slot(before, entry)
      }
  }

  prove every other in 0..slots.size { other == at or identical(slots[other], before[other]) }

  unfold is_table(before, blank, seed)
  unfold is_table(slots, blank, seed)
}

proof fn placed<K: IndexKey + Plain + Equal, V: Plain>(
  before: [Slot<K, V>],
  slots: [Slot<K, V>],
  blank: K,
  seed: u64,
  at: Int,
) {
  require is_table(before, blank, seed), 0 <= at < before.size <= 1 << 48, slots.size == before.size
  require identical(slots, before.with_item_at(at, slots[at])), before[at].key == blank
  require slots[at].key != blank, not has_slot(before, slots[at])
  require every passed in 0..slots.size {
    not is_between(home_of(slots[at].key, seed, slots.size), passed, at)
      or before[passed].key != blank
  }

  claim is_table(slots, blank, seed)
  claim every entry: Slot<K, V> {
    entry.key == blank
      or has_slot(slots, entry) == (has_slot(before, entry) or identical(entry, slots[at]))
  }

  prove every other in 0..slots.size { other == at or identical(slots[other], before[other]) }

  unfold is_table(before, blank, seed)
  unfold is_table(slots, blank, seed)
}

// The gap still has a stale entry. The others are those of `original`, less the one at `first`, and
// no probe for one that's before `at` passes the gap.
spec fn is_closing<K: IndexKey + Plain + Equal, V: Plain>(
  original: [Slot<K, V>],
  slots: [Slot<K, V>],
  blank: K,
  seed: u64,
  first: Int,
  gap: Int,
  at: Int,
) -> Bool {
  slots.size == original.size
    and 0 <= first < slots.size
    and 0 <= gap < slots.size
    and 0 <= at < slots.size
    and gap != at
    and are_reachable(slots, blank, seed)
    and are_distinct(slots, blank, gap)
    and (every passed in 0..slots.size {
      if is_between(gap, passed, at) {
        slots[passed].key != blank
          and (passed == gap
            or not is_between(home_of(slots[passed].key, seed, slots.size), gap, passed))
      }
    })
    and (every now in 0..slots.size {
      now == gap
        or slots[now].key == blank
        or (has_slot(original, slots[now]) and not identical(slots[now], original[first]))
    })
    and every was in 0..slots.size {
      was == first or original[was].key == blank or has_beside(slots, gap, original[was])
    }
}

spec fn has_beside<K: Plain, V: Plain>(slots: [Slot<K, V>], gap: Int, entry: Slot<K, V>) -> Bool {
  any at in 0..slots.size { at != gap and identical(slots[at], entry) }
}

proof fn moved_back<K: IndexKey + Plain + Equal, V: Plain>(
  original: [Slot<K, V>],
  before: [Slot<K, V>],
  slots: [Slot<K, V>],
  blank: K,
  seed: u64,
  first: Int,
  gap: Int,
  at: Int,
) {
  require is_closing(original, before, blank, seed, first, gap, at), before[at].key != blank
  require identical(slots, before.with_item_at(gap, before[at]))
  require is_between(home_of(before[at].key, seed, before.size), gap, at)
  claim is_closing(
    original,
    slots,
    blank,
    seed,
    first,
    at,
    if at + 1 == slots.size { 0 } else { at + 1 },
  )

  prove identical(slots[gap], before[at]) and before[gap].key != blank
  prove every other in 0..slots.size { other == gap or identical(slots[other], before[other]) }
  prove are_reachable(slots, blank, seed)
  prove are_distinct(slots, blank, at)
  prove every was in 0..slots.size {
    not has_beside(before, gap, original[was]) or has_beside(slots, at, original[was])
  }
}

proof fn closed<K: IndexKey + Plain + Equal, V: Plain>(
  original: [Slot<K, V>],
  before: [Slot<K, V>],
  slots: [Slot<K, V>],
  blank: K,
  seed: u64,
  first: Int,
  gap: Int,
  at: Int,
) {
  require is_closing(original, before, blank, seed, first, gap, at), before[at].key == blank
  require slots.size == before.size,
    identical(slots, before.with_item_at(gap, slots[gap])),
    slots[gap].key == blank
  claim is_table(slots, blank, seed)
  claim every entry: Slot<K, V> {
    entry.key == blank
      or has_slot(slots, entry)
        == (has_slot(original, entry) and not identical(entry, original[first]))
  }

  prove every other in 0..slots.size { other == gap or identical(slots[other], before[other]) }
  prove are_reachable(slots, blank, seed)
  prove are_distinct(slots, blank, -1)

  unfold is_table(slots, blank, seed)
}
