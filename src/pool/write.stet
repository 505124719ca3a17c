// Shares a page that the pool has already, or else finds its twins and stores its smallest form.
part of pool

// A write finds a twin by each sample, and its caller may name one more.
const most_twins = sample_count + 1

// The hashes that a page is looked up by.
pub data Keys { digest: Fingerprint, samples: Samples }

// The record that has a page. It's a new one if a form was chosen, and otherwise it's shared.
pub data Outcome { id: RecordId, choice: Choice? }

// Hashes a page, and starts each lookup that `put` will make.
pub inline fn Pool.keys_of(self, page: [u8]) -> Keys {
  samples = @hasher.samples(page)
  for sample in samples { @by_sample.prefetch(sample) }
  digest = @hasher.digest(page)
  @by_digest.prefetch(digest)
  Keys { digest, samples }
}

// Adds a user of a page, in place of one of `previous`. `named` is a record that's likely its twin.
pub fn Pool.put(
  edit self,
  page: [u8],
  keys: Keys,
  previous: RecordId?,
  named: RecordId?,
) -> Outcome {
  proved require page.size == page_size and @are_needed(none)
  proved require if previous is some(id) { @users(id) > 0 }
  claim @page(result.id) == page
    and @keeps_pages(old self, previous, result.id)
    and @are_needed(none)

  // Unless the pool had the page already, the result has the form that's stored.
  claim if result.choice is some(choice) {
    @records.entries.get(result.id) is some(entry)
      and entry.size == choice.size
      and entry.basis == choice.basis(keys.samples)
      and (choice.encoding is :patched(_)
        or (choice.size == page_size) == (choice.encoding is :plain))
  } else {
    (old self).page(result.id) == page
  }

  // That's the form that was chosen for it, unless a large patch has given way to a smaller one.
  claim Pool.choose_form.calls.size == Int(result.choice is not none)
  claim every Pool.choose_form(page: tried) returned choice {
    tried == page
      and result.choice is some(stored)
      and (stored == choice or (choice.encoding is :patched(_) and stored.size < choice.size))
  }

  // A named record is offered as a twin. If it's the old page's, that's the whole record that it
  // needed, or the heir that took that one's place.
  claim every Pool.choose_form(likely: offered) returned _ {
    if named is some(id) and previous == id {
      Pool.release.calls.size == 1
        and every Pool.release returned heir {
          offered == (heir else base_of(old @records.entries, id))
        }
    } else {
      offered == named
    }
  }

  // Whatever is regrouped, the pool grows by no more than a record in the chosen form.
  claim every Pool.choose_form returned choice {
    @records.room() - (old self).records.room()
      <= table.record_bytes + records.room_of(choice.size, choice.basis(keys.samples))
  }

  for sample in keys.samples {
    if @by_sample.get(sample) is some(twin) { @records.prefetch_record(twin) }
  }

  if @by_digest.find(keys.digest, id => @records.holds(id, page)) is some(same) {
    // The user is added first, since this may be the record that the address already has.
    @add_user(same)
    if previous is some(id) { @release(id) }
    return Outcome { id: same, choice: none }
  }

  // A named old page may be about to go, so its reference is looked up while it's still there.
  var likely = if named is some(id) and previous == id { some(@records.base(id)) } else { named }

  // Twins are chosen as if the old page had already gone, so that nothing stays hidden just for its
  // own rewrite. Unless that could lead to a review, it really goes afterward, once it's loaded.
  var outgoing = previous, bytes = empty_buffer()
  if outgoing is some(id) and @could_leave_hidden(id) {
    heir = @release(id)
    if named == id { likely = heir else likely }
    outgoing = none
  }

  if outgoing is some(id) { @prefetch_for_discard(id) }
  choice = @choose_form(page, keys.samples, likely, outgoing, edit bytes)
  if outgoing is some(id) { @release(id) }
  id = @add(proof_only(page), bytes[..choice.size], keys.digest, choice.basis(keys.samples))
  if choice.encoding is not :patched(_) or choice.size <= largest_small_patch {
    return Outcome { id, choice }
  }

  @find_nearer_reference(id, page)
  Outcome {
    id,
    choice: Choice { encoding: :patched(@reference_of(id)), size: @records.size_of(id) },
  }
}

// Leaves the smallest form of a page that no record holds at the start of `out`. `likely` is a
// record to try as a twin, if it's still there and is near. `outgoing` is one that's about to lose
// a user.
fn Pool.choose_form(
  self,
  page: [u8],
  samples: Samples,
  likely: RecordId?,
  outgoing: RecordId?,
  edit out: Buffer,
) -> Choice {
  proved require if outgoing is some(id) { @records.entries.has(id) }
  claim gives(out[..result.size], result.basis(samples), page, @records.entries)
  claim if result.encoding is :patched(twin) {
    outgoing != twin or @users(twin) != 1
  } else {
    (result.size == page_size) == (result.encoding is :plain)
  }

  // The likely twin is tried, or its reference if it's a patch, if that's near and isn't about to
  // go.
  claim if likely is some(id) and @records.entries.has(id) {
    spec base = base_of(@records.entries, id)
    (outgoing == base and @users(base) == 1)
      or not are_near(@records.entries[base].page, page)
      or patch.encode(reference: @records.entries[base].page) called
  }

  // A page that isn't near is only tried if a sample finds it.
  claim before patch.encode(reference: tried) {
    are_near(tried, page)
      or any sample in samples { @twin_with(sample) is some(id) and @page(id) == tried }
  }

  claim forms.smallest.calls.size == 1
  claim every forms.smallest(page: tried) returned choice { tried == page and result == choice }

  // A record that's about to go can't be a twin.
  leaving = if outgoing is some(id) and @records.users(id) == 1 { id } else { none }

  // A patch can't be a reference, so its own reference stands in for it.
  named = if likely is some(id) and @records.has(id) { @records.base(id) } else { none }
  var twins = [Twin { id: 0, source: :plain([]) }; most_twins], count = 0
  for number in 0..most_twins {
    invariant every at in 0..count {
      twins[at].source.is_right()
        and twins[at].id != leaving
        and @records.entries.get(twins[at].id) is some(entry)
        and entry.basis is :whole(_)
        and entry.page == twins[at].source.page()
    }

    // The named twin comes last, so that it only wins with a smaller patch.
    is_named = number == sample_count
    found = if is_named { named } else { @twin_with(samples[number]) }
    twin = found else continue
    if twin == leaving or twins[..count].any(other => other.id == twin) { continue }
    @records.prefetch_bytes(twin)
    twins[count] = Twin { id: twin, source: @records.source(twin), is_named }
    count += 1
  }

  forms.smallest(page, twins[..count], edit out)
}

inline fn Pool.twin_with(self, sample: Fingerprint) -> RecordId? {
  @by_sample.get(sample) else @by_sample.get(sample.fallback())
}
