# Notes

## Open questions
None.

## Rules that must always hold
1. A page reads back as it was last written, and a page that was removed is gone. That's so whatever happens to its twins, whichever address a write names as a twin, and whatever the seed. No call changes a page that it wasn't asked to write, remove or replace.
2. A clone reads back as its source did at that moment, whatever later happens to the source.
3. No read needs more than one reference and one patch.
4. Each new page takes the smallest of the forms that were tried, and the write returns the form and size that it really took.
5. A compressed page's size depends on its bytes alone.
6. If the page that a write's name leads to isn't near, the write does just what an ordinary one does.
7. Nothing is kept that no page needs, so a hidden reference goes with its last dependent.
8. Removing, cloning, promoting and regrouping never add room. A promotion is compared with keeping the reference hidden, and a regrouping with leaving the pages as they were and storing the new one in its smallest form.
9. The memory that the store reports is the memory that it holds, to the byte.
10. The machines' shares add up to `stored`, to the byte.
11. The lists have exactly the machines and frames that have pages.

## Other rules
- The memory report counts the bytes that the store has asked the heap for and still holds. It leaves out what the system's allocator adds to each block, the Store value itself (about 3.5 KB), the lists and reports that callers were given, and what a call borrows and gives back.
- The table of segments keeps its largest size until the store is empty, as the table of records does. The other tables shrink as pages go.
- One write or removal may take any time, so long as README.md gives the worst that's known.
- In a tie, a page is kept plain rather than compressed or patched, and compressed rather than patched.
- A near named twin loses a tie with one that the samples find. If it wins, the page is regrouped, or left alone, as if a sample had found that twin.
- A patch only replaces bytes where they stand, so pages whose contents have shifted aren't twins.
- A rewrite gives up the old page before it looks for twins, so a page is only patched on its own past if something else still needs that. If that promotes or moves the named page, it's tried as it then is.
- Writing a page over itself changes nothing, and is reported as shared.
- Pages with large patches aren't regrouped until those patches add up to the size of their distant reference, nor after a try that didn't pay, until half as many more have arrived. A page only moves if its patch on the new page would be at most half of the one that it has. One regrouping moves at most 256 pages.
- Such pages find each other by four words in which they differ from their references. One is left as it is if it shares none of those with the new page, if 32 or more later ones have each of them, or if it's on a hidden reference that the new page isn't on.
- The distant reference keeps its samples and its own twins, and later twins of the regrouped pages join them.
- In a regrouping, it's the earlier page nearest to the new one that's made whole, and each of the others takes its smallest form beside that. A write that's shared regroups nothing.
- A hidden reference can be shared again, and can take new dependents.
- Once a reference with n dependents has been kept hidden or promoted, it's next reviewed at a removal, a rewrite or a regrouping after n / 2 of them have come or gone. If it loses its last address before that, it stays hidden.
- Promoting a lone dependent is always tried. Several have to suggest by their patches that a promotion pays, and if their reference is compressed, that it saves 64 bytes for each patch that would move.
- The seed can change which twins are regrouped.
- Removing a range or a machine is the same as removing its pages one at a time, in rising order. So a page may be promoted just before it goes too.
- A clone removes all of the target's pages in that way, and then shares the source's. So the target's old pages don't count toward a full store.
- Finding a range's pages takes a step for each run of 64 frames in the range, or for each run that the machine has a page in, whichever are fewer.
- A source with no pages is refused even if it's also the target.
