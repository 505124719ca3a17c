# Reviews

## 2027-01-09, at 3595d68
**I found no bug.** No page read back wrong, nothing panicked and no report was off. The gaps below cost space or time, and are for the owner to decide.

What I tried, through callers in Stet and C that aren't committed:
- 178 million random writes, named writes, removals, range removals and clones in 29,000 stores, against a map of plain pages. The pages were families of twins, edited at the formats' edges. They included the highest machines and frames, backward ranges, and the seeds 0 and 2^64 - 1. Sharing, `counts()` and the sum of the shares all agreed, and each emptied store held nothing.
- The memory report against a counting allocator after 40 million of those calls, also in copies of a store.
- A guest of 3 million pages (9 GiB stored) and two clones that rewrote every page, then removed in turn. The slowest write took 0.2 s.
- Seven real forks of a 65 MiB Python heap, which each built more of it. They added 46 MiB by ordinary writes, and 27 MiB by naming the template or their own frame.
- Machines and frames in strides of powers of two, the demo, and the README's example in another project.

### Gaps for the owner to decide, worst first
1. **Naming the template can take far more space than not naming it, where the template's page is blank.** Write zeros to (1, 0). For m from 2 to 8, write to (m, 0) the same 250 random bytes and then zeros, with byte 3 XORed with m. Ordinary writes take 256 bytes and then 3 each. Naming (1, 0), as README.md advises, takes 254 every time. With 2,000 such frames and 30 clones, `stored` is 15.2 MB against 0.7 MB, and the total 20.6 MB against 5.6 MB. Each write does take the smallest form tried, and patches this small aren't regrouped. But README.md says "It costs little to be wrong", and its warning and open question 3 only cover pages that an ordinary write would have regrouped. With 260 random bytes there's no loss, and nor was there on the real heap.
2. **A rewrite with few changes can compress 50 times worse than a new page.** Q's byte i is 'a' + i mod 26, and takes 58 bytes in an empty store. Write Q with byte 7k set to 255 - k, for k below 100, and then write Q to the same address. It takes 2,878 bytes. Writing Q again doesn't shrink it, and later copies share that form. NOTES.md allows the size to depend on the past, but doesn't say by how much.
3. **A clone that names its own frame can lose its patch once the template has gone.** With the ticket's pages, write A to (1, 0), and shadows 2 and 3 of A to (2, 0) and (3, 0), naming (1, 0). Remove machine 1. Write shadow 4 to (3, 0), naming (3, 0). It's plain, and `stored` goes from 4,108 to 8,192. The same write at (2, 0), naming (2, 0), takes 12 bytes. NOTES.md allows this, but a caller can't tell which clone was promoted.
4. **Clones repeat a template page's own small patch, however many there are** (open question 1). Write a random page, and then a template page that differs from it in 240 adjacent bytes. A hundred clones that each change one more byte and name the template take 247 bytes each, and not 3. Ordinary writes do the same.
5. **A store that has shrunk keeps its table of records,** as NOTES.md says. Write 1,000,000 different pages and remove all but one. It holds 33 MB for 6 stored bytes.
6. **A nearer twin can be stored plain where a farther one is patched.** In the first 3,413 bytes of a random page, flip those whose offset mod 5 is 0, 1 or 3, and name the original. That's plain. Flip all 3,413, and it's patched in 3,417 bytes.
7. **Rewriting one page can take and give back 1 MiB at every call.** Write about 102,000 pages of 1,000 random bytes and then zeros, until the newest segment is full, and remove a third in random order. After about one removal in 60, every rewrite of one incompressible page takes 12 µs in place of 2, until other pages come or go. README.md says that the average call does little work, measured by the bytes that it allocates.
8. **Removing a very sparse machine range by range is quadratic,** as README.md's cost implies. With 40,000 pages 2^24 frames apart, removing 40,000 ranges of that width takes 3.4 s.
