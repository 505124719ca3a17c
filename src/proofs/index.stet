// Shows that a probe reaches every entry, and that none is lost or repeated as they move.
part of index

spec fn has_slot<K: Plain, V: Plain>(slots: [Slot<K, V>], entry: Slot<K, V>) -> Bool {
  any at in 0..slots.size { identical(slots[at], entry) }
}

spec fn used_count<K: Plain + Equal, V: Plain>(slots: [Slot<K, V>], blank: K) -> Int {
  slots.count(slot => slot.key != blank)
}

// Whether a probe passes a slot on its way from one to another.
spec fn is_between(from: Int, at: Int, to: Int) -> Bool {
  if from <= to { from <= at < to } else { from <= at or at < to }
}

// No vacant slot lies between an entry and its home.
spec fn are_reachable<K: IndexKey + Plain + Equal, V: Plain>(
  slots: [Slot<K, V>],
  blank: K,
  seed: u64,
) -> Bool {
  slots.size <= 1 << 48 and every at in 0..slots.size {
    every vacant in 0..slots.size {
      if slots[at].key != blank and slots[vacant].key == blank {
        not is_between(home_of(slots[at].key, seed, slots.size), vacant, at)
      }
    }
  }
}

// No entry is in two slots, unless one of those is `gap`.
spec fn are_distinct<K: Plain + Equal, V: Plain>(slots: [Slot<K, V>], blank: K, gap: Int) -> Bool {
  every at in 0..slots.size {
    every other in 0..slots.size {
      at == other
        or at == gap
        or other == gap
        or slots[at].key == blank
        or not identical(slots[at], slots[other])
    }
  }
}

spec fn is_table<K: IndexKey + Plain + Equal, V: Plain>(
  slots: [Slot<K, V>],
  blank: K,
  seed: u64,
) -> Bool {
  opaque
  are_reachable(slots, blank, seed) and are_distinct(slots, blank, -1)
}

// The gap still has a stale entry. The others are those of `original`, less the one at `first`, and
// no probe for one that's before `at` passes the gap.
spec fn is_closing<K: IndexKey + Plain + Equal, V: Plain>(
  original: [Slot<K, V>],
  slots: [Slot<K, V>],
  blank: K,
  seed: u64,
  first: Int,
  gap: Int,
  at: Int,
) -> Bool {
  slots.size == original.size
    and 0 <= first < slots.size
    and 0 <= gap < slots.size
    and 0 <= at < slots.size
    and gap != at
    and are_reachable(slots, blank, seed)
    and are_distinct(slots, blank, gap)
    and (every passed in 0..slots.size {
      if is_between(gap, passed, at) {
        slots[passed].key != blank
          and (passed == gap
            or not is_between(home_of(slots[passed].key, seed, slots.size), gap, passed))
      }
    })
    and (every now in 0..slots.size {
      now == gap
        or slots[now].key == blank
        or (has_slot(original, slots[now]) and not identical(slots[now], original[first]))
    })
    and every was in 0..slots.size {
      was == first or original[was].key == blank or has_beside(slots, gap, original[was])
    }
}

spec fn has_beside<K: Plain, V: Plain>(slots: [Slot<K, V>], gap: Int, entry: Slot<K, V>) -> Bool {
  any at in 0..slots.size { at != gap and identical(slots[at], entry) }
}
