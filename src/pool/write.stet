// Shares a page that the pool has already, or else finds its twins and stores its smallest form.
part of pool

// The hashes that a page is looked up by.
pub data Keys { digest: Fingerprint, samples: Samples }

// The record that has a page. It's a new one if a form was chosen, and otherwise it's shared.
pub data Outcome { id: RecordId, choice: Choice? }

// Hashes a page, and starts each lookup that `put` will make.
pub inline fn Pool.keys_of(self, page: [u8]) -> Keys {
  require page.size == page_size

  samples = @hasher.samples(page)
  for sample in samples { @by_sample.prefetch(sample) }
  digest = @hasher.digest(page)
  @by_digest.prefetch(digest)
  Keys { digest, samples }
}

// Adds a user of a page, in place of one of `previous`. `named` is the record that the caller has
// named as its twin.
pub fn Pool.put(
  edit self,
  page: [u8],
  keys: Keys,
  previous: RecordId?,
  named: RecordId?,
) -> Outcome {
  proved require page.size == page_size and @are_needed(none)
  proved require if previous is some(id) { @users(id) > 0 }
  proved require if named is some(id) { @users(id) > 0 }
  claim @page(result.id) == page
    and @keeps_pages(old self, previous, result.id)
    and @are_needed(none)

  // Unless the pool had the page already, the result has the form that's stored.
  claim if result.choice is some(choice) {
    @records.entries.get(result.id) is some(entry)
      and entry.size == choice.size
      and entry.basis == choice.basis(keys.samples)
      and (choice.encoding is :patched(_)
        or (choice.size == page_size) == (choice.encoding is :plain))
  } else {
    (old self).page(result.id) == page
  }

  // That's the form that was chosen for it, unless a large patch has given way to a smaller one.
  claim Pool.choose_form.calls.size == Int(result.choice is not none)
  claim every Pool.choose_form(page: tried) returned choice {
    tried == page
      and result.choice is some(stored)
      and (stored == choice or (choice.encoding is :patched(_) and stored.size < choice.size))
  }

  // The name is passed on, or its successor if it's the old page's and that has been released.
  claim before Pool.choose_form(named: passed) {
    if named == previous and Pool.release called {
      Pool.release.calls.size == 1 and Pool.release returned passed
    } else {
      passed == named
    }
  }

  // The old page is only released after the choice if that can't leave an heir.
  claim before Pool.release(id: released) {
    Pool.choose_form never called or (old self).leaves_quietly(released)
  }

  // Whatever is regrouped, the pool grows by no more than a record in the chosen form.
  claim every Pool.choose_form returned choice {
    @records.room() - (old self).records.room()
      <= table.record_bytes + records.room_of(choice.size, choice.basis(keys.samples))
  }

  for sample in keys.samples {
    if @by_sample.get(sample) is some(twin) { @records.prefetch_record(twin) }
  }

  if @by_digest.find(keys.digest, id => @records.holds(id, page)) is some(same) {
    @share(same, previous)
    return Outcome { id: same, choice: none }
  }

  var bytes = empty_buffer()
  choice = if previous is some(id) {
    @release_and_choose(id, page, keys.samples, named, edit bytes)
  } else {
    @choose_form(page, keys.samples, named, none, edit bytes)
  }

  id = @add(proof_only(page), bytes[..choice.size], keys.digest, choice.basis(keys.samples))
  Outcome { id, choice: if is_stray(choice) { @find_nearer_reference(id, page) } else { choice } }
}

inline fn Pool.share(edit self, id: RecordId, previous: RecordId?) {
  // The user is added first, since this may be the record that the address already has.
  @add_user(id)
  if previous is some(outgoing) { @release(outgoing) }
}

// Gives up a rewritten address's old page, and chooses the new one's form as if the old one had
// gone first, so that nothing stays hidden just for its own rewrite.
inline fn Pool.release_and_choose(
  edit self,
  previous: RecordId,
  page: [u8],
  samples: Samples,
  named: RecordId?,
  edit out: Buffer,
) -> Choice {
  // A review may change which twins there are, so then it really has to go first.
  if @could_leave_hidden(previous) {
    successor = @release(previous)
    return @choose_form(
      page,
      samples,
      if named == previous { successor } else { named },
      none,
      edit out,
    )
  }

  // Otherwise it's quicker to release it afterward, once what that touches has been loaded.
  @prefetch_for_discard(previous)
  choice = @choose_form(page, samples, named, previous, edit out)
  @release(previous)
  choice
}

// Leaves the smallest form of a page that no record holds at the start of `out`. `outgoing` is a
// record that's about to lose a user.
fn Pool.choose_form(
  self,
  page: [u8],
  samples: Samples,
  named: RecordId?,
  outgoing: RecordId?,
  edit out: Buffer,
) -> Choice {
  proved require if named is some(id) { @records.entries.has(id) }
  proved require if outgoing is some(id) { @records.entries.has(id) }
  claim gives(out[..result.size], result.basis(samples), page, @records.entries)
  claim if result.encoding is :patched(twin) {
    outgoing != twin or @users(twin) != 1
  } else {
    (result.size == page_size) == (result.encoding is :plain)
  }

  // The named twin is tried, or its reference if it's a patch, if that's near and isn't about to
  // go.
  claim if named is some(id) {
    spec base = base_of(@records.entries, id)
    (outgoing == base and @users(base) == 1)
      or not are_near(@records.entries[base].page, page)
      or patch.encode(reference: @records.entries[base].page) called
  }

  // A page that isn't near is only tried if a sample finds it.
  claim before patch.encode(reference: tried) {
    are_near(tried, page)
      or any sample in samples { @twin_with(sample) is some(id) and @page(id) == tried }
  }

  claim forms.smallest.calls.size == 1
  claim every forms.smallest(page: tried) returned choice { tried == page and result == choice }

  // A record that's about to go can't be a twin.
  leaving = if outgoing is some(id) and @records.users(id) == 1 { id } else { none }

  var sampled: [Twin?; sample_count] = [none; sample_count]
  for number, sample in samples {
    invariant every found in sampled {
      if found is some(twin) {
        @is_usable(twin, leaving) and any each in samples { @twin_with(each) == twin.id }
      }
    }

    sampled[number] = @new_twin(@twin_with(sample), leaving, sampled)
  }

  // A patch can't be a reference, so its own reference stands in for it.
  base = named.map(id => @records.base(id))
  forms.smallest(page, sampled, @new_twin(base, leaving, sampled), edit out)
}

// Starts to load a whole record as a twin, unless it's leaving or is one of the twins already.
inline fn Pool.new_twin(self, found: RecordId?, leaving: RecordId?, twins: [Twin?]) -> Twin? {
  id = try found
  if id == leaving or twins.any(twin => twin?.id == id) { return none }
  @records.prefetch_bytes(id)
  Twin { id, source: @records.source(id) }
}

inline fn Pool.twin_with(self, sample: Fingerprint) -> RecordId? {
  @by_sample.get(sample) else @by_sample.get(sample.fallback())
}
