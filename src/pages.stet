// What every part of the store knows about a page.

pub const page_size = 4096

// The number of bytes that a page takes in one of its stored forms.
pub type StoredSize = Int where 1 <= it <= page_size
