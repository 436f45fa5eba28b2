# Notes
README.md explains the words that these rules use, and gives their limits.

## Rules that must always hold
1. Every call returns what it would have after a full replay, even following a second crash during recovery. The exception is what `check` and `repair` can keep of a damaged volume, which may be less after recovery.
2. A crash never loses what I synced, never leaves half of a call, and by itself never makes a call fail with `damaged`.
3. An old directory change is never replayed onto a block since reused for contents.
4. Journal space is released only when nothing depends on it.
5. Mounting reads little more than the index, and my first file opens after a few more reads. Apart from the index, that number doesn't grow with the journal's length.
6. I can write while recovery is going on, without waiting for it to finish.
7. One bad read of any block but a file's contents, or one damaged journal block, never silently loses what I synced or shows me another file's bytes. The call that meets a bad read may fail, but the next mount has all that I synced, and it never changes what a repair keeps, then or later. After the damage, a mount and every later call either keep all that I synced or fail with `damaged`, even if a crash also tore the next write. This needn't hold for a read that returns an older whole version of a block, or for damage to a commit that a version from before copies wrote.
8. A handle never reaches any file but its own.
9. Recovery finishes in spite of damage, and a page that it gives up never comes back as an older version.
10. A repair never takes away a file that I could still open and read whole, even if only from memory or only after a new mount, and even if the repair meets a crash. The file keeps its path, its bytes and its handles, and is there after the next mount.
11. A repair never brings back what I removed, not even in /lost+found, and never takes a file's contents for the volume's own records, whatever a team has uploaded. That holds in full on a volume whose nodes all have stamps. Any other has README.md's limit on uploads.
12. `remove_all` touches nothing outside its path. Every other file keeps its path, its bytes and its handles.
13. The space of what I remove comes back. The records of the files that stay take at most four times what they would if made by themselves, plus four blocks. Space that an earlier version held back needn't return.

## Other rules
### Names, files and sizes
- Paths start at the root, and extra slashes are ignored. A name has up to 255 bytes, is compared byte by byte, and can't be `.` or `..`. There are no links, owners or times.
- `create` fails if the name is taken. `rename` replaces a file with a file, or an empty folder with a folder. `remove` refuses a folder that isn't empty.
- A file has up to 2^56 bytes. A gap reads as zeros and takes no space.
- A file's handle follows it through a rename, and fails with `missing` once the file is removed, whichever call removed it. A call that fails with `stale` changes nothing, and fails so even if the file survived, or the volume needs mounting. Mounts are told apart by a random number of 63 bits.
- A device has fewer than 2^32 blocks of 4 KiB. Its journal has from 128 blocks, plus one for each 125 MiB of the device, to 2^21. The index's areas take 1/64 of the device.
- A call is refused with `no_space`, and changes nothing, unless the most that it could need is free. That's a few dozen blocks at most, plus 103% of a write's size, even when it overwrites. `remove`, `remove_all` and `resize` work on a full disk.
- A volume can use up to half as much memory again as its cache, to remember where names and files are. It also keeps a bit for each file from an earlier mount that has been opened, or some 30 bytes for one whose id is far from the others'.

### Commits and devices
- The package starts no task, so recovery only goes on when the caller calls `recover`, or a write needs the journal's space.
- Changes may be committed before `sync`, as they are by a step of `recover` that has work to do. There's no unmount, and dropping a volume is like a crash.
- A commit that fits in one journal block takes one flush, and one more if contents, new pages or the block before have to be flushed first. A larger one always takes both. A checkpoint adds to that.
- If a change or a step of `recover` stops partway, because the device fails, its task is canceled or a change meets damage, every later call fails with `needs_mount`, even `check` and `repair`. A call that only reads does no lasting harm if it fails.
- An append rewrites its file's last block with the earlier bytes unchanged. So a device has to keep the promise in device.stet, that a torn write leaves each byte old or new.
- An `ImageFile` locks its file, and a second one on that file fails with `busy`, unless both can only read. On a file system that has no locks, nothing keeps a second one out.

### Removing
- `remove_all` reads the folder's records first, so damage to one fails it with `damaged` and changes nothing. If it fails later than that, the next mount has all of the folder or none of it.
- Clearing leftovers is a change, even in `free_bytes`, which writes for nothing else. `recover` leaves them alone. Until a repair, damage to them fails the calls that would clear them.
- A removal doesn't fail for a neighboring page that's damaged or can't be read. It leaves that page unmerged, so a block may stay in use until a repair or a later removal there.

### Damage
- A call that needs a damaged page fails with `damaged`, until a repair. A page does without a damaged journal block if it's in memory, or if its later records and its own block give the checksum that its latest record has. Any other page that needs the block counts as damaged, and recovery, or a write that needs the space, gives it up for good and goes on.
- `Progress.damaged` counts the pages that were waiting at the mount and were given up, for damage in the journal or in their own blocks. They don't count as `replayed`, and the four counts add up to what was waiting at the mount. Each mount counts from 0.
- A block that can't be read at all isn't damage. It fails the call with `device_failed`, and nothing is given up.
- Damage to one of the two headers, or to one copy of the last commit, loses nothing. The next write or `sync` saves a checkpoint first, which mends it, and does the same if a crash left just one. Damage to a header needn't be survived while the other is torn or damaged too.

### Checking and repairing
- Neither call needs recovery to have finished. Neither reads contents, unless a branch is damaged. A lost root may be taken for a branch, if the summary is lost too or a version from before stamps has used the volume.
- `lost` has only the files that still had a path, and every path in a report follows any move to /lost+found.
- A whole file that lost its name goes in /lost+found, and so does a folder that lost its name and still has entries, not counting files that are removed. Each gets the lowest number from 1 that's free there. That folder is made only when needed, and is /lost+found.1, .2 and so on if a file has its name.
- After a repair no call fails with `damaged` until there's new damage, and all space that nothing uses is free. With no damage, it does only what `sync` does.
- `repair` also mends damage that only the next mount would meet: in a header, the saved index or the journal's last few blocks. That takes a checkpoint, and isn't in the report.
- A repair that fails with `no_space` changes nothing. It fails so only if less is free than the volume's pages take, plus a few dozen blocks. The contents of leftovers count as free there, but their pages don't.

### Earlier versions
- An earlier version's volume mounts as it is, and reading it changes nothing. Its first commit or checkpoint converts it, as a `sync` may.
- A volume gets stamps when a file or a folder is made while its tree is one page, as on a new volume, or when a repair rebuilds its tree. Nodes that a version from before stamps made later have none, until they're changed. The others keep theirs.
- For nodes without stamps, a repair goes by which pages account for exactly the blocks in use. On a volume with stamps, it looks for those only on a sign that no upload could give: the summary shows that a version from before stamps has been there, or no counted node is missing, or a branch or what's left of one names such a node.
