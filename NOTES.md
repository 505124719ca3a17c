# Notes

## Open questions
- SPEC.md doesn't give a page's size. It's taken to be 4096 bytes, and huge pages are left to the caller to split.
- "Exact memory use" is taken to mean the bytes that the store has asked the heap for and still holds, with its tables and its unused room. What the system's allocator adds to each block isn't counted.

## Rules that must always hold
1. A page reads back as I last wrote it, whatever happens to its twins, and a page that I removed is gone.
2. No read needs more than one reference and one patch.
3. Each new page takes the smallest of the forms that were tried.
4. The memory that the store reports is the memory that it holds, to the byte.
5. Nothing is kept that no page needs: a hidden reference goes with its last dependent.
6. A dependent is only promoted when that takes less room than keeping its reference hidden.
