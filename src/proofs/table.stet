// Shows that the links agree with a list of each reference's dependents.
part of table

type Families = SpecMap<RecordId, List<RecordId>>

spec fn family(families: Families, id: RecordId) -> [RecordId] { families.get(id) else [] }

spec fn member(family: [RecordId], at: Int) -> RecordId { family.get(at) else no_record }

// The links of a record, where one that's missing or vacant is like a whole one with no dependents.
spec type Links = whole(RecordId, Int) | patched(Dependent)

spec fn links_of(records: ExactList<Record>, id: RecordId) -> Links {
  if id >= records.size { return :whole(no_record, 0) }
  match records.at(id).kind {
    :whole(whole) => :whole(whole.first_dependent, whole.dependent_count)
    :patched(dependent) => :patched(dependent)
    :vacant(_) => :whole(no_record, 0)
  }
}

spec fn has_links(records: ExactList<Record>, reference: RecordId, family: [RecordId]) -> Bool {
  are_distinct(family) and every at, id in family {
    links_of(records, id) == :patched(Dependent {
      reference,
      previous: member(family, at - 1),
      next: member(family, at + 1),
    })
  }
}

spec fn is_linked(records: ExactList<Record>, families: Families, id: RecordId) -> Bool {
  own = family(families, id)
  has_links(records, id, own) and match links_of(records, id) {
    :whole(first, count) => first == member(own, 0) and count == own.size
    :patched(dependent) => own.size == 0 and family(families, dependent.reference).has(id)
  }
}

spec fn are_linked(records: ExactList<Record>, families: Families) -> Bool {
  opaque
  every id: RecordId { is_linked(records, families, id) }
}

proof fn family_of(records: ExactList<Record>, families: Families, reference: RecordId) {
  require are_linked(records, families)

  spec own = family(families, reference)
  claim is_linked(records, families, reference)
  claim every id: RecordId {
    own.has(id)
      == (links_of(records, id) is :patched(dependent) and dependent.reference == reference)
  }

  claim own.size == 0 or own.has(own[0])
}

// What a record's links become when `left` and `right` are made neighbors.
spec fn joined(links: Links, id: RecordId, left: RecordId, right: RecordId) -> Links {
  :patched(dependent) = links else return links
  :patched(Dependent {
    ..dependent,
    previous: if id == right { left } else { dependent.previous },
    next: if id == left { right } else { dependent.next },
  })
}

proof fn attached(
  before: ExactList<Record>,
  earlier: Families,
  records: ExactList<Record>,
  families: Families,
  id: RecordId,
  reference: RecordId,
) {
  spec own = family(earlier, reference)

  require are_linked(before, earlier), before.size <= no_record, id != reference
  require links_of(before, id) == :whole(no_record, 0), links_of(before, reference) is :whole(_, _)
  require every other: RecordId {
    family(families, other) == if other == reference { [id] + own } else { family(earlier, other) }
  }

  require links_of(records, reference) == :whole(id, own.size + 1)
  require links_of(records, id) == :patched(Dependent { reference, next: member(own, 0) })
  require every other: RecordId {
    other == id
      or other == reference
      or links_of(records, other) == joined(links_of(before, other), other, id, member(own, 0))
  }

  claim are_linked(records, families)

  family_of(before, earlier, reference)
  prove has_links(records, reference, family(families, reference))
}

proof fn detached(
  before: ExactList<Record>,
  earlier: Families,
  records: ExactList<Record>,
  families: Families,
  reference: RecordId,
  at: Int,
) {
  spec own = family(earlier, reference)

  require are_linked(before, earlier), before.size <= no_record, 0 <= at < own.size
  require every other: RecordId {
    family(families, other)
      == if other == reference { own.without(at) } else { family(earlier, other) }
  }

  require links_of(records, reference) == :whole(member(own, Int(at == 0)), own.size - 1)
  require links_of(records, own[at]) == :whole(no_record, 0)
  require every other: RecordId {
    other == own[at]
      or other == reference
      or links_of(records, other)
        == joined(links_of(before, other), other, member(own, at - 1), member(own, at + 1))
  }

  claim are_linked(records, families)

  family_of(before, earlier, reference)
  rest = family(families, reference)
  prove rest.size == own.size - 1 and every i in 0..rest.size {
    rest[i] == if i < at { own[i] } else { own[i + 1] }
  }

  prove are_distinct(rest)
  prove every i, id in rest {
    links_of(records, id)
      == :patched(Dependent { reference, previous: member(rest, i - 1), next: member(rest, i + 1) })
  }

  prove every id in own { id == own[at] or rest.has(id) }
}
