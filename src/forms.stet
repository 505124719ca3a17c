// Chooses the form in which a new page is stored.
import ./lz
import ./pages { StoredSize, page_size }

pub type Encoding = plain | compressed

pub data Choice { encoding: Encoding, size: StoredSize }

// Tries each form of a page, and leaves the smallest at the start of `out`.
pub fn smallest(page: [u8], edit out: [u8]) -> Choice {
  require page.size == page_size, out.size == page_size

  if lz.compress(page, edit out, page_size - 1) is some(size) {
    return Choice { encoding: :compressed, size }
  }

  out.copy_from(page)
  Choice { encoding: :plain, size: page_size }
}
