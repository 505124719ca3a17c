# Notes

## Open questions
None.

## Rules that must always hold
1. A page reads back as I last wrote it, whatever happens to its twins, and a page that I removed is gone.
2. No read needs more than one reference and one patch.
3. Each new page takes the smallest of the forms that were tried.
4. The memory that the store reports is the memory that it holds, to the byte.
5. Nothing is kept that no page needs: a hidden reference goes with its last dependent.
6. A dependent is only promoted when that takes no more room than keeping its reference hidden.
7. A regrouping never takes more room than leaving the pages as they were and storing the new one in its smallest form.
8. A clone reads back as its source did at that moment, whatever later happens to the source.
9. Removing or cloning never changes a page outside the frames that it was asked to remove or replace, and never adds room.
10. The machines' shares add up to `stored`, to the byte.
11. The lists have exactly the machines and frames that have pages.
12. Whichever address a write names as a twin, and whatever the seed, the new page reads back as written, and every other page reads as it did.
13. What a write returns is the form and size that the page really took.
14. If the page that a write's name leads to isn't near, the write does just what an ordinary one does.
15. A compressed page's size depends on its bytes alone.

## Other rules
- A page is 4096 bytes, and huge pages are left to the caller to split.
- Exact memory is the bytes that the store has asked the heap for and still holds, with its tables and its unused room. It leaves out what the system's allocator adds to each block, and the Store value itself, which is about 3.5 KB.
- Room is the pages' cells and their records. It leaves out holes, the tables' spare capacity and the tables of addresses, so a clone adds to `tables` but not to room.
- A list or a report belongs to the caller, and isn't counted as the store's memory. Nor is what a call borrows from the heap and gives back before it returns.
- There's no limit on the time of one write or removal, so long as README.md gives the worst that's known.
- Tests are enough to show that writes and removals end and don't panic.
- In a tie, a page is kept plain rather than compressed or patched, and compressed rather than patched.
- A near named twin is tried after those that the samples find, and loses a tie with them. If it wins, the page is regrouped, or left alone, as if a sample had found that twin.
- A patch only replaces bytes where they stand, so pages whose contents have shifted aren't twins.
- A rewrite gives up the old page before it looks for twins, so a page is only patched on its own past if something else still needs that.
- If giving up the old page promotes or moves the named one, that's tried as it then is.
- Writing a page over itself changes nothing, and is reported as shared.
- A hidden reference can be shared again, and can take new dependents.
- In a regrouping it's always an earlier page that's made whole, the one nearest to the new page, so the new page only gets smaller (rule 3). A write that's shared regroups nothing.
- A regrouped page is given the form that's smallest beside its new reference. It only moves if its patch on the new page would be at most half of the one that it has.
- Once a reference with n dependents has been kept hidden or promoted, it's next reviewed at a removal, a rewrite or a regrouping after n / 2 of them have come or gone. If it loses its last address before that, it stays hidden.
- A reference with several dependents stays hidden unless their patches suggest that a promotion pays. If it's compressed, they have to promise 64 bytes for each patch that would move. A lone dependent is always tried.
- The table of records, at 32 bytes each, and the table of segments keep their largest size for reuse until the store is empty. The segments and the other tables shrink as pages go.
- The seed never changes what a page reads back as, but it can change which twins are regrouped.
- No seed that's picked by hand slows ordinary pages down. A guest who knows the seed can still make up pages that collide.
- Removing a range or a machine is the same as removing its pages one at a time, in rising order. So a page may be promoted just before it goes too.
- A clone removes all of the target's pages in that way, and then shares the source's. It's only refused as full if the pages that would be left are too many, so the target's old pages don't count.
- A source with no pages is refused even if it's also the target.
