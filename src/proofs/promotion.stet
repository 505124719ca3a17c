// Shows that a promotion has a right form for each dependent, and has counted the room for each.
part of promotion

spec fn Promotion.bytes_of(self, move: Move) -> [u8] {
  if move.start + move.size <= @bytes.size {
    @bytes[move.start..move.start + move.size]
  } else {
    []
  }
}

// Whether a move's bytes give its page, by themselves or as a patch on the heir.
spec fn Promotion.is_right(self, entries: Entries, number: Int) -> Bool {
  move = @moves.get(number) else return false
  entry = entries.get(move.id) else return false
  if move.start + move.size > @bytes.size { return false }
  :patched(heir) = move.basis else return is_whole_form(@bytes_of(move), entry.page)
  heir == @moves[0].id
    and @moves[0].basis is :whole(_)
    and entry.page.size == page_size
    and entries.get(heir) is some(reference)
    and patch.turns(@bytes_of(move), reference.page, entry.page)
}

spec fn room_in(entries: Entries, id: RecordId) -> Int {
  if entries.get(id) is some(entry) { entry.room() } else { 0 }
}

spec fn room_now(entries: Entries, ids: [RecordId]) -> Int { ids.sum(id => room_in(entries, id)) }

spec fn saved_by(entries: Entries, moves: [Move]) -> Int {
  moves.sum(move => room_in(entries, move.id) - room_of(move.size, move.basis))
}

// The room that the records' cells would give up, which may be less than none.
pub spec fn Promotion.saving(self, entries: Entries) -> Int { saved_by(entries, @moves) }

// Whether each move is right, and is for a different patch.
pub spec fn Promotion.suits(self, entries: Entries) -> Bool {
  @moves.size > 0 and @moves[0].basis is :whole(_) and every number, move in @moves {
    @is_right(entries, number)
      and is_patch(entries, move.id)
      and every at in 0..number { @moves[at].id != move.id }
  }
}

pub spec fn Promotion.moves_only(self, order: [RecordId]) -> Bool {
  @moves.size == order.size and every number, id in order { @moves[number].id == id }
}

// Whether a record would become a smaller patch, on an heir that's some other patch now.
pub spec fn Promotion.shrinks(self, entries: Entries, id: RecordId) -> Bool {
  entries.get(id) is some(entry) and any move in @moves {
    move.id == id and move.basis == :patched(@moves[0].id) and move.size < entry.size
  }
}

// Whether the records that it moves are a reference's dependents, and all of them.
pub spec fn Promotion.moves_all(self, entries: Entries, reference: RecordId) -> Bool {
  (every move in @moves { entries.get(move.id)?.basis == :patched(reference) })
    and every id, entry in entries {
      entry.basis != :patched(reference) or any move in @moves { move.id == id }
    }
}

// Whether the first `count` moves have been made, and nothing else has changed.
pub spec fn Promotion.has_made(self, count: Int, before: Entries, entries: Entries) -> Bool {
  (every number, move in @moves {
    number >= count
      or (before.get(move.id) is some(was)
        and entries.get(move.id) == Entry { ..was, basis: move.basis, size: move.size })
  })
    and every id: RecordId {
      entries.get(id) == before.get(id)
        or any number, move in @moves { number < count and move.id == id }
    }
}

// Whether it has the moves for the first `count` of some records, and has taken those from `room`.
spec fn Promotion.has_moves(
  self,
  entries: Entries,
  order: [RecordId],
  count: Int,
  room: Int,
) -> Bool {
  @moves.size == count
    and count <= order.size
    and @spare_room == room - room_now(entries, order[..count]) + saved_by(entries, @moves)
    and every number, move in @moves { move.id == order[number] and @is_right(entries, number) }
}

pub proof fn Promotion.leaves_none(self, before: Entries, entries: Entries, hidden: RecordId) {
  require @suits(before), @moves_all(before, hidden), is_whole(before, hidden)
  require @has_made(@moves.size, before, entries)
  claim not has_dependent(entries, hidden)
}

proof fn heir_first(all: [RecordId], nearest: Int) {
  require 0 <= nearest < all.size, are_distinct(all)

  spec order = [all[nearest]] + all.without(nearest)
  claim are_distinct(order)
  claim every id: RecordId { order.has(id) == all.has(id) }
}

proof fn one_more_move(
  before: Promotion,
  promotion: Promotion,
  entries: Entries,
  order: [RecordId],
  room: Int,
) {
  spec count = before.moves.size

  require before.has_moves(entries, order, count, room),
    0 < count < order.size,
    promotion.moves.size == count + 1

  spec move = promotion.moves[count]

  require promotion.moves == before.moves + [move], before.bytes.is_prefix_of(promotion.bytes)
  require move.id == order[count], promotion.is_right(entries, count)
  require promotion.spare_room == before.spare_room - room_of(move.size, move.basis)

  claim promotion.has_moves(entries, order, count + 1, room)
}
