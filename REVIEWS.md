# Reviews
Each is as it was written. Bugs 1, 2, 4, 5 and 6 and gap 5 have since been mended, and README.md gives the rest as limits.

## 2027-01-09, of commit 3f56c29
Two bugs, and six documented gaps for the owner to decide. "The contest disk" is the one in TICKET.md's case 7, with 2,000 files, after recovery has finished (`teams.recovered(teams.crashed_disk())`). To damage a block, I flipped its bit 300.

### Bug 1: one bad read of the summary makes a repair delete every file
**Input.** On the contest disk, damage the root (block 771) and one leaf (`teams.leaves()[30]`). Mount it and call `repair`. Have its first read of the summary (block 770) come back with bit 0 of byte 4,028 flipped, and every other read come back right. With tests/misreads.tests, that's `bad_read: 20, garbling: :flipped_bit(8 * 4028)`.

**Right answer.** The repair either fails and changes nothing, or does what it does with no bad read, which is to keep 1,935 files and list 65 as `lost`. NOTES.md says "One bad read, of any block but a file's contents, does no lasting harm."

**What it did.** It succeeded and left no files at all. Its report was `damaged: [771], lost: [], incomplete: ["/"], found: []`.

The same loss can be set up long before, with no warning:
- On the undamaged disk, mount, and let that one bad read be met by `free_bytes`. Write a new file, sync and finish recovery. Every call succeeds, and `check` finds nothing. Then damage the same two pages and repair, with no bad read: 0 files are left, where 1,936 should be.
- Or flip that bit on the disk itself. `check` gives four empty lists, and the same later damage and repair leave 0 files.

README.md allows that much loss only "on a volume that an earlier version has written to", and none had.

### Bug 2: `remove_all` doesn't give back all of the space, and repeated rounds fill the disk
**Input.** On a fresh volume of 1,024 blocks, do this for r = 0, 1, 2 and so on: make the folder practice, create the 300 empty files practice/s0 to practice/s299, create the empty file done(r) in the root, and call `remove_all("practice")`.

**Right answer.** Only the empty done files are left, so the volume stays nearly empty. Made by themselves, 900 of them take 94,208 of its 3,584,000 bytes. The ticket and rule 13 say "I get back all of the space that the removed files and folders took", and neither README.md nor NOTES.md gives an exception.

**What it did.** About 4 KiB stays in use after each round, and round 832 fails with `no_space`. After another `remove_all("practice")` and a `repair`, `free_bytes` is 65,536, on a volume that has just 832 empty files.

Two more cases:
- The smallest: on a fresh volume, write 5 bytes to each of k0 to k29, and `free_bytes` is 3,461,120. Make practice with s0 to s99, of 5 bytes each, remove it and sync. `free_bytes` is 3,452,928.
- Write 30 bytes to t(i mod 50)/s(i) for each i below 200,000, and remove every team but t0. Then 29.7 MB is in use, where t0 made by itself takes 16.9 MB.

In each case the shortfall is about a block or less for each file that stays, and a volume that's emptied does get everything back.

### Documented gaps that could hurt, for the owner to decide
I saw each of these. None is a bug by NOTES.md as it stands.
1. **One flipped bit can make the whole volume unusable.** The mount fails with `damaged`, and a volume that doesn't mount can't be repaired. On the contest disk before recovery, that's so for each of the journal blocks 450 to 452. On a volume of 200,000 files that crashed after 5,000 synced writes, it's so for the saved index.
2. **A full disk with a damaged root can't be rescued.** On the contest disk after `teams.fill_up`, `check` says that nothing would be lost, but `repair` fails with `no_space`, and `remove("filler")` fails with `damaged`.
3. **A block that can't be read stops every repair.** With the bitmap's block unreadable until it's next written, as a bad sector is, writing a new file and `repair` both fail with `device_failed`. If the same block returns garbage, it's repaired at no cost.
4. **An append makes one bad read permanent.** File a has "team A's log", synced. The read in an append of " more" returns file b's block. After a sync and a new mount, a has "B's solution more". Rule 7 says that one bad read never does that, but a later rule in NOTES.md excepts contents.
5. **A `remove_all` that a crash undid can cost whole files much later.** With the summary and the leaf that has the folder's name damaged, a repair deleted all 500 of its files and listed none as `lost`. With just that leaf damaged, it kept them all. The risk follows a file that's moved out, even once the folder has been removed: when the summary and that file's new name were lost, it was deleted too. README.md's "Repairing damage" only mentions the folder's name.
6. **A damaged root and bitmap cost everything.** On the contest disk, `repair` leaves 0 of 2,000 files, though no leaf is damaged. The report doesn't show the size of that loss: `lost` is empty, and `incomplete` is just "/".

### What else I tried, and found nothing in
- About 2,100 random histories against the tests' model, on small disks with the smallest journal and caches of 1 to 1,000 pages. They had large removals cut short (337 mounts with leftovers), one to three damaged pages or journal blocks, calls made while damaged, and 10,858 repairs. No answer was wrong, nothing removed came back, and no readable file was taken. 965 of the histories ended early, at a repair that failed with `no_space`.
- Devices that are too small or too large, offsets at 2^56, odd names and paths, a file of 125,000 extents, and a repair of a volume that has part of its own image as a file.
- README.md's example in a new project, with eight runs at once, and its image behind a link, cut short, emptied and grown. A `Device` of the user's own that wraps another works too.
- Repairs and removals of up to a million files. The slowest was 21 s, to repair the root and one leaf with a million folders of one file each. That takes 1.1 s with 200,000.

## 2027-01-09, a second review, of commit 12f8552
The code is as the review above found it, so its two bugs are still open. This one found four more, and two more documented gaps. "The contest disk" and "damage" mean what they do above.

### Bug 3: after a large sync, damage to the journal's last block loses files
**Input.** On the contest disk, write each of the 2,000 files again with its own 3,000 bytes, `sync` once, and cut the power. Damage the journal's last block (486), and mount.

**Right answer.** All 2,000 files read right. NOTES.md says "Damage to the journal's last block loses nothing, since it has a copy", and makes no exception for a large commit. It holds if just 300 files are written again.

**What it did.** 57 synced files can't be read, and `repair` removes them as `lost`. If 1,000 new submissions are added with one `sync` instead, damage to the last block (474) takes the names of 58 files, which end up in /lost+found.

### Bug 4: one bad read of a leaf, in a harmless repair, makes a later repair delete every file
**Input.** On the contest disk, damage the bitmap (block 772) or the summary (770). Mount it and call `repair`. Have its read of `teams.leaves()[5]` (block 800) come back with bit 0 of byte 4,028 flipped, which is `bad_read: 28, garbling: :flipped_bit(8 * 4028)` with tests/misreads.tests. Mount again and finish recovery. Later, damage the root (771) and `teams.leaves()[30]`, and repair with no bad read.

**Right answer.** The second repair keeps 1,935 files and lists 65 as `lost`, as it does when the first had no bad read. NOTES.md says "One bad read, of any block but a file's contents, does no lasting harm."

**What it did.** The first repair reported just the damaged block, and `check` then gave four empty lists. The second left 0 files, and listed none as `lost`. That's the harm of bug 1, but no read of the summary is bad here, so test the two apart.

### Bug 5: a repair leaves the last commit damaged, and the next mount silently drops it
**Input.** Mount the contest disk, write "hello" to a new file n0, and `sync`. While it's still mounted, damage both copies of that commit (blocks 453 and 455). Call `repair`, cut the power and mount.

**Right answer.** n0 is there, since the mount had all of it in memory. NOTES.md says that `repair` "also mends damage that only the next mount would meet: in a header, the saved index or the journal's last few blocks", and that it "is synced when it returns". With either block damaged by itself, n0 is kept.

**What it did.** `repair` succeeded with four empty lists. After the mount n0 was gone, no call failed, and `check` found nothing. A `sync` after the repair doesn't help. With two, three or four files synced in turn, the last one goes in the same way (blocks 452 and 454 for an even number).

### Bug 6: after a version from before stamps has used a volume, `sync` can panic and a damaged root can cost files
**Input.** Format an image of 16 MiB, and write "old" to each of a0 to a299. With the package as it was at d572152, create the empty files b0 to b59, remove a0 and sync. That takes one block and frees one. Then, with today's package, do either of these:
- Remove every file, and `sync`.
- Mount and finish recovery, damage the root (block 195), and `repair`.

**Right answer.** The first leaves an empty volume, and the second keeps all 359 files under their names. Both do so if today's package makes the same calls throughout. NOTES.md says that such a version "can still use" the volume, which loses its stamps "once that version takes or frees a block". README.md says that one damaged branch costs nothing.

**What it did.** The `sync` panicked, with "The value doesn't fit the type it's converted to" at files/space.stet:295. The next mount has one file, and removing that and syncing panics again, even after a `repair`. With the damaged root, `repair` removed 8 files and moved 45 to /lost+found, and `incomplete` was empty.

### More documented gaps that could hurt, for the owner to decide
7. **One flipped bit can cost every file, and running recovery first makes it worse.** Gap 6 needs two damaged pages, but one journal block can have changes to both. Mount the contest disk before its recovery, add submissions 2,000 to 2,781 with 30,000 bytes and a `sync` each, cut the power, and damage block 526. A `repair` straight after the mount keeps 2,169 of the 2,782 files. If recovery finishes first, as in README.md's example, it keeps none, and lists none as `lost`. Of 799 such places to cut the power, 13 left a block like that. README.md's "unless the mount has them in memory or in its journal" allows it, but nothing tells a user to repair before recovering, and `recover`'s comment says "No call's result depends on it".
8. **One unreadable block that isn't needed stops the mount.** On the contest disk, if either header or any of the journal blocks 452 to 462 can't be read, as with a bad sector, `mount` fails with `device_failed`, so there's no repair either. If the same block is damaged but can be read, all 2,000 files are fine.

Also noticed, though no rule covers it: names that come in falling pairs can take a block for each pair. Make the folders a000 to a112, and then r999.in, r999.out, r998.in and so on down to r000.out. They take 4.2 MB, where the pairs alone take 0.15 MB. Of 260 numbers of leading folders, only 113 and 226 did that.

### What else I tried, and found nothing in
- 2,400 random histories of 25 mounts each, against the tests' model, on a device that fails single reads, writes and flushes and then carries on. Failed writes landed in part, and half of the mounts had no power cut before them. Disks had up to 70,000 blocks, with files near the edge of a bitmap page. Every answer was right, and `progress` always added up.
- 3,200 repairs of disks with three bitmap pages and trees up to four levels high, with one to three damaged pages, often middle branches. No readable file was taken, and one damaged branch, summary or bitmap page never cost anything.
- A file of over 4 GiB in a real image, written in one call and read in one, and then cut to 3 GiB.
- An image's lock, with readers beside writers, and after the program has copied the image.
- 200,000 files with caches of 1 to 16,384 pages and journals of 200 to 200,000 blocks. No run took much over 2 s, and the first write after a crash was synced within 40 reads.
