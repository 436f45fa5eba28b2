# Reviews

## 2027-01-09, of commit 3f56c29
Two bugs, and six documented gaps for the owner to decide. "The contest disk" is the one in TICKET.md's case 7, with 2,000 files, after recovery has finished (`teams.recovered(teams.crashed_disk())`). To damage a block, I flipped its bit 300.

### Bug 1: one bad read of the summary makes a repair delete every file
**Input.** On the contest disk, damage the root (block 771) and one leaf (`teams.leaves()[30]`). Mount it and call `repair`. Have its first read of the summary (block 770) come back with bit 0 of byte 4,028 flipped, and every other read come back right. With tests/misreads.tests, that's `bad_read: 20, garbling: :flipped_bit(8 * 4028)`.

**Right answer.** The repair either fails and changes nothing, or does what it does with no bad read, which is to keep 1,935 files and list 65 as `lost`. NOTES.md says "One bad read, of any block but a file's contents, does no lasting harm."

**What it did.** It succeeded and left no files at all. Its report was `damaged: [771], lost: [], incomplete: ["/"], found: []`.

The same loss can be set up long before, with no warning:
- On the undamaged disk, mount, and let that one bad read be met by `free_bytes`. Write a new file, sync and finish recovery. Every call succeeds, and `check` finds nothing. Then damage the same two pages and repair, with no bad read: 0 files are left, where 1,936 should be.
- Or flip that bit on the disk itself. `check` gives four empty lists, and the same later damage and repair leave 0 files.

README.md allows that much loss only "on a volume that an earlier version has written to", and none had.

### Bug 2: `remove_all` doesn't give back all of the space, and repeated rounds fill the disk
**Input.** On a fresh volume of 1,024 blocks, do this for r = 0, 1, 2 and so on: make the folder practice, create the 300 empty files practice/s0 to practice/s299, create the empty file done(r) in the root, and call `remove_all("practice")`.

**Right answer.** Only the empty done files are left, so the volume stays nearly empty. Made by themselves, 900 of them take 94,208 of its 3,584,000 bytes. The ticket and rule 13 say "I get back all of the space that the removed files and folders took", and neither README.md nor NOTES.md gives an exception.

**What it did.** About 4 KiB stays in use after each round, and round 832 fails with `no_space`. After another `remove_all("practice")` and a `repair`, `free_bytes` is 65,536, on a volume that has just 832 empty files.

Two more cases:
- The smallest: on a fresh volume, write 5 bytes to each of k0 to k29, and `free_bytes` is 3,461,120. Make practice with s0 to s99, of 5 bytes each, remove it and sync. `free_bytes` is 3,452,928.
- Write 30 bytes to t(i mod 50)/s(i) for each i below 200,000, and remove every team but t0. Then 29.7 MB is in use, where t0 made by itself takes 16.9 MB.

In each case the shortfall is about a block or less for each file that stays, and a volume that's emptied does get everything back.

### Documented gaps that could hurt, for the owner to decide
I saw each of these. None is a bug by NOTES.md as it stands.
1. **One flipped bit can make the whole volume unusable.** The mount fails with `damaged`, and a volume that doesn't mount can't be repaired. On the contest disk before recovery, that's so for each of the journal blocks 450 to 452. On a volume of 200,000 files that crashed after 5,000 synced writes, it's so for the saved index.
2. **A full disk with a damaged root can't be rescued.** On the contest disk after `teams.fill_up`, `check` says that nothing would be lost, but `repair` fails with `no_space`, and `remove("filler")` fails with `damaged`.
3. **A block that can't be read stops every repair.** With the bitmap's block unreadable until it's next written, as a bad sector is, writing a new file and `repair` both fail with `device_failed`. If the same block returns garbage, it's repaired at no cost.
4. **An append makes one bad read permanent.** File a has "team A's log", synced. The read in an append of " more" returns file b's block. After a sync and a new mount, a has "B's solution more". Rule 7 says that one bad read never does that, but a later rule in NOTES.md excepts contents.
5. **A `remove_all` that a crash undid can cost whole files much later.** With the summary and the leaf that has the folder's name damaged, a repair deleted all 500 of its files and listed none as `lost`. With just that leaf damaged, it kept them all. The risk follows a file that's moved out, even once the folder has been removed: when the summary and that file's new name were lost, it was deleted too. README.md's "Repairing damage" only mentions the folder's name.
6. **A damaged root and bitmap cost everything.** On the contest disk, `repair` leaves 0 of 2,000 files, though no leaf is damaged. The report doesn't show the size of that loss: `lost` is empty, and `incomplete` is just "/".

### What else I tried, and found nothing in
- About 2,100 random histories against the tests' model, on small disks with the smallest journal and caches of 1 to 1,000 pages. They had large removals cut short (337 mounts with leftovers), one to three damaged pages or journal blocks, calls made while damaged, and 10,858 repairs. No answer was wrong, nothing removed came back, and no readable file was taken. 965 of the histories ended early, at a repair that failed with `no_space`.
- Devices that are too small or too large, offsets at 2^56, odd names and paths, a file of 125,000 extents, and a repair of a volume that has part of its own image as a file.
- README.md's example in a new project, with eight runs at once, and its image behind a link, cut short, emptied and grown. A `Device` of the user's own that wraps another works too.
- Repairs and removals of up to a million files. The slowest was 21 s, to repair the root and one leaf with a million folders of one file each. That takes 1.1 s with 200,000.
