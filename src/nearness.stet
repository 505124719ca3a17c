// Decides whether a page that a write names is near enough to be tried as its twin. The samples
// can't find a page once it's a patch, so a patch that saves little may cost its own twins a lot.
import ./pages { page_size }

// A page that differs in no more bytes than this is near, however blank it is.
const few_bytes = 32

pub spec fn are_near(named: [u8], page: [u8]) -> Bool {
  opaque
  differing = range_list(0, page_size).count(at => named.get(at) != page.get(at))
  differing <= 32 or 2 * differing <= page.count(byte => byte != 0)
}

pub simd fn is_near(named: [u8], page: [u8]) -> Bool {
  require named.size == page_size, page.size == page_size
  claim result == are_near(named, page)

  var differing: u16 = 0, filled: u16 = 0
  for at in 0..page_size {
    differing += u16(named[at] != page[at])
    filled += u16(page[at] != 0)
  }

  differing <= few_bytes or differing <= filled / 2
}
