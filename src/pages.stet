// What every part of the store knows about a page.

pub const page_size = 4096

// The number of bytes that a page takes in one of its stored forms.
pub type StoredSize = Int where 1 <= it <= page_size

// How many bytes the fast loops move at once. They may read or spoil that many past what they need.
pub const stride = 32

// Room for any stored form of a page, and for a move that runs past its end.
pub type Buffer = [u8; buffer_size]

pub const buffer_size = page_size + 2 * stride

pub fn empty_buffer() -> Buffer { [0; buffer_size] }

// A page is put together on a canvas, whose margins spare the fast loops any special case at the
// page's ends. The margin before the page is always zeros.
pub type Canvas = [u8; canvas_size]

pub const page_start = stride
pub const page_end = page_start + page_size
pub const canvas_size = page_end + 3 * stride

pub fn empty_canvas() -> Canvas { [0; canvas_size] }

pub inline fn page_on(canvas: Canvas) -> [u8] { canvas[page_start..page_end] }

// What a new canvas holds once a page is put on it.
pub spec fn framed(page: [u8]) -> [u8] {
  repeated_byte(0, page_start) + page + repeated_byte(0, canvas_size - page_end)
}

pub spec fn has_margin(canvas: [u8]) -> Bool {
  canvas.size == canvas_size and every at in 0..page_start { canvas[at] == 0 }
}
