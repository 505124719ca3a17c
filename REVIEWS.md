# Reviews
Gaps 1, 2, 3, 9 and 10 below have since been mended. The owner has chosen to leave the others.

## 2027-01-09, at 3595d68
**I found no bug.** No page read back wrong, nothing panicked and no report was off. The gaps below cost space or time, and are for the owner to decide.

What I tried, through callers in Stet and C that aren't committed:
- 178 million random writes, named writes, removals, range removals and clones in 29,000 stores, against a map of plain pages. The pages were families of twins, edited at the formats' edges. They included the highest machines and frames, backward ranges, and the seeds 0 and 2^64 - 1. Sharing, `counts()` and the sum of the shares all agreed, and each emptied store held nothing.
- The memory report against a counting allocator after 40 million of those calls, also in copies of a store.
- A guest of 3 million pages (9 GiB stored) and two clones that rewrote every page, then removed in turn. The slowest write took 0.2 s.
- Seven real forks of a 65 MiB Python heap, which each built more of it. They added 46 MiB by ordinary writes, and 27 MiB by naming the template or their own frame.
- Machines and frames in strides of powers of two, the demo, and the README's example in another project.

### Gaps for the owner to decide, worst first
1. **Naming the template can take far more space than not naming it, where the template's page is blank.** Write zeros to (1, 0). For m from 2 to 8, write to (m, 0) the same 250 random bytes and then zeros, with byte 3 XORed with m. Ordinary writes take 256 bytes and then 3 each. Naming (1, 0), as README.md advises, takes 254 every time. With 2,000 such frames and 30 clones, `stored` is 15.2 MB against 0.7 MB, and the total 20.6 MB against 5.6 MB. Each write does take the smallest form tried, and patches this small aren't regrouped. But README.md says "It costs little to be wrong", and its warning and open question 3 only cover pages that an ordinary write would have regrouped. With 260 random bytes there's no loss, and nor was there on the real heap.
2. **A rewrite with few changes can compress 50 times worse than a new page.** Q's byte i is 'a' + i mod 26, and takes 58 bytes in an empty store. Write Q with byte 7k set to 255 - k, for k below 100, and then write Q to the same address. It takes 2,878 bytes. Writing Q again doesn't shrink it, and later copies share that form. NOTES.md allows the size to depend on the past, but doesn't say by how much.
3. **A clone that names its own frame can lose its patch once the template has gone.** With the ticket's pages, write A to (1, 0), and shadows 2 and 3 of A to (2, 0) and (3, 0), naming (1, 0). Remove machine 1. Write shadow 4 to (3, 0), naming (3, 0). It's plain, and `stored` goes from 4,108 to 8,192. The same write at (2, 0), naming (2, 0), takes 12 bytes. NOTES.md allows this, but a caller can't tell which clone was promoted.
4. **Clones repeat a template page's own small patch, however many there are** (open question 1). Write a random page, and then a template page that differs from it in 240 adjacent bytes. A hundred clones that each change one more byte and name the template take 247 bytes each, and not 3. Ordinary writes do the same.
5. **A store that has shrunk keeps its table of records,** as NOTES.md says. Write 1,000,000 different pages and remove all but one. It holds 33 MB for 6 stored bytes.
6. **A nearer twin can be stored plain where a farther one is patched.** In the first 3,413 bytes of a random page, flip those whose offset mod 5 is 0, 1 or 3, and name the original. That's plain. Flip all 3,413, and it's patched in 3,417 bytes.
7. **Rewriting one page can take and give back 1 MiB at every call.** Write about 102,000 pages of 1,000 random bytes and then zeros, until the newest segment is full, and remove a third in random order. After about one removal in 60, every rewrite of one incompressible page takes 12 µs in place of 2, until other pages come or go. README.md says that the average call does little work, measured by the bytes that it allocates.
8. **Removing a very sparse machine range by range is quadratic,** as README.md's cost implies. With 40,000 pages 2^24 frames apart, removing 40,000 ranges of that width takes 3.4 s.

## 2027-01-09, second review, at 8a5c093
**I found no bug.** No page read back wrong, nothing panicked and no report was off. The gaps below cost space or time, and are numbered after the first review's.

What I tried where that one didn't, through callers in Stet, C and Python that aren't committed:
- Ageing: 600 rounds of rolling snapshots, and 200 of up to 32 clones that change in step. `stored` didn't creep up, and was at worst about 1.5 times that of a new store with the same pages.
- Two stores in step for 5 million calls, on edited pages of a real program. Naming an address with no page always matched an ordinary write, and removing a range matched removing its pages. The first 100,000 calls gave the same answers under Valgrind, which found no bad access or leak.
- 320 million addresses in 80 machines, cloned, charged and removed. The slowest clone, of 4 million pages, took 10 s.
- Up to 2,000 families of strays that never pay to regroup (at most 20 µs a write), machine numbers in odd strides, and well-known constants as seeds.
- The compressor beside LZ4, on five real files (14 to 22% larger), and on arrays and repeating patterns.
- The two tables that README.md says aren't measured in a whole program. Their sizes are right there too.
- Another project that adds the package, writes and reads behind a lock through `cores.map`, and proves a claim of its own from the store's. `stet prove deps` passes there.

Builds for JavaScript and WebAssembly compile, but I didn't run them, so their memory reports are untried.

### More gaps for the owner to decide, worst first
9. **With a few seeds, writing ordinary pages takes quadratic time.** Use the seed 0x61c8864680b583eb, which is Linux's `GOLDEN_RATIO_64`. Write 60,000 pages that are zeros but for a 64-bit counter, from 1 up, at byte 0. That takes 155 s, against 0.12 s with the seed 1. The seed 0x4ab325a704411782 is as slow with the counter at byte 40 (1 s for 5,000 pages). `Store.new` says to choose the seed at random, which avoids this. But the reason that it gives is a guest who makes up collisions, so a caller who trusts its guests may well pick a constant.
10. **Naming an unrelated page can save 4 bytes and lose a page.** Let every page be the same 8-byte header and then random bytes. Write one to (1, 0), and another, X, to (2, 0), naming (1, 0). X is patched, in 4,092 bytes. Write X with byte 100 changed to (3, 0), the ordinary way. It's plain, where it takes 3 bytes if X was written the ordinary way too. Over 1,000 frames, machines 2 and 3 add 8.2 MB against 4.1 MB. Nothing is lost if both writes name (1, 0). Each write takes the smallest form tried, but README.md says "It costs little to be wrong", and doesn't say that the samples can't find a page once it's a patch.
11. **Some common kinds of page barely compress, where LZ4 about halves them, or better.** README.md's "about 15% larger" holds for whole files, but not for these:

    | Page | Stored | LZ4 |
    |-|-:|-:|
    | A page table, whose entry i is 0x8000000123400067 + 4096 i | 4,096 | 2,057 |
    | Pointers, of which number i is 0x7f1234560000 + 48 i | 4,008 | 2,152 |
    | The numbers 0 to 511 as 64-bit floats | 4,083 | 2,056 |
    | Runs of 32 bytes, where byte i is i / 32 + 1 | 4,096 | 646 |
    | 2,048 random bytes and then one 3-byte pixel repeated, in 22 of 300 tries | up to 4,096 | 2,097 |

Gap 4 also arises with no near twins in the template. Fill its 500 pages with 192-byte records that differ only in a random last word. Later pages are then patches of about 210 bytes on an earlier one, so a clone that changes one byte and names the template takes about 212 bytes, and not 3.
