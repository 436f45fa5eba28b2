# Notes

## Open questions about the spec
- **Should a repair guess, when nothing is left of a branch?** Say that a version from before stamps took just as many blocks as it freed, and freed a node or split a tree of one page. If a branch is then wiped out, and not just damaged, the leaves that version made under it look exactly like uploads that imitate a lost leaf. I gave rule 11 priority, so they're given up, and their folders are `incomplete`.

## Rules that must always hold
1. Every call returns what it would have after a full replay, even following a second crash during recovery.
2. A crash never loses what I synced, and never leaves half of a call.
3. An old directory change is never replayed onto a block since reused for contents.
4. Journal space is released only when nothing depends on it.
5. Mounting reads little more than the index, and my first file opens after a few more reads.
6. I can write while recovery is going on, without waiting for it to finish.
7. One bad read of any block but a file's contents, or one damaged journal block, never silently loses what I synced or shows me another file's bytes.
8. A handle never reaches any file but its own.
9. Recovery finishes in spite of damage, and a page that it gives up never comes back as an older version.
10. A repair never takes away a file that I could still read, even if it meets a crash or one bad read. After it and the next mount, every such file is there, and nothing that I removed.
11. A repair never brings back what I removed, and never takes a file's contents for the volume's own records, whatever a team has uploaded. That holds in full on a volume whose nodes all have stamps. Any other has the limit on uploads that's given below.
12. `remove_all` touches nothing outside its path. Every other file keeps its path, its bytes and its handles.
13. The space of what I remove comes back, with `remove` or `remove_all`. The records of the files that stay take at most four times what they would if made by themselves, plus four blocks. Space that an earlier version held back needn't return.

## Other rules
- A change is safe from a crash once `sync` has returned, so many calls can share one commit.
- The package starts no task. The caller runs recovery by calling `recover` between its requests, or never does, and the answers are the same. The exception is what `check` and `repair` can keep of a damaged volume, which may be less after recovery.
- "Few reads" means a number that doesn't grow with the journal's length, apart from the index itself.
- A volume needn't survive being mounted again after a failed flush of its image, unless the machine has restarted first.
- Contents have no checksum, so a damaged byte is returned as it is, and a write to part of a block keeps whatever it read of the rest.
- Paths start at the root, and extra slashes are ignored. A name has up to 255 bytes, is compared byte by byte, and can't be `.` or `..`. There are no links, owners or times.
- `create` fails if the name is taken. `rename` replaces a file with a file, or an empty folder with a folder. `remove` refuses a folder that isn't empty.
- `remove_all` removes a file, or a folder with all that's in it, and returns how many files that was. It refuses a path as `remove` does, but never with `not_empty`, and the name can be used again at once. It's atomic, however large the folder is.
- After a crash in `remove_all`, the folder may be gone while some of its records are left over. They're cleared by `free_bytes`, which writes for nothing else, by the next `remove_all` of a folder that has entries, or by a call that needs their space, which clears only as much as it needs. `recover` leaves them alone. Until a `repair`, damage to them fails those calls with `damaged`.
- A removal doesn't fail for a neighboring page that's damaged or can't be read. It leaves that page unmerged, so a block may stay in use until a repair or a later removal there.
- `remove_all` reads the folder's records first, so damage to one fails it with `damaged` and changes nothing. If it fails later than that, the next mount has all of the folder or none of it.
- A file's handle follows it through a rename, and fails with `missing` once it's removed. On any other mount, of any volume, a call that's given it fails with `stale` and changes nothing. That's so even if its file survived, and even if the volume needs mounting. Mounts are told apart by a random number of 63 bits.
- A file has up to 2^56 bytes. A gap reads as zeros and takes no space.
- A device has fewer than 2^32 blocks of 4 KiB. Its journal has from 128 blocks, plus one for each 125 MiB of the device, to 2^21. The index's areas take 1/64 of the device.
- A call is refused with `no_space`, and changes nothing, unless the most that it could need is free. That's a few dozen blocks at most, plus 103% of a write's size, even when it overwrites. `remove`, `remove_all` and `resize` work on a full disk.
- Changes may be committed before `sync`, as they are by a step of `recover` that has work to do. There's no unmount, and dropping a volume is like a crash.
- If a change or a step of `recover` stops partway, because the device fails, its task is canceled or a change meets damage, every later call fails with `needs_mount`. Clearing leftovers is a change, even in `free_bytes`. A call that only reads does no lasting harm if it fails.
- A damaged page, index or journal block fails with `damaged`, until a `repair`. A page does without a damaged journal block if it's in memory, or if its later records and its home block give the checksum that its latest record has. Any other page that needs the block fails, and recovery, or a write that needs the space, gives it up for good and goes on.
- `Progress.damaged` counts the pages that were waiting at the mount and were given up, for damage in the journal or at home. They don't count as `replayed`, and the four counts add up to what was waiting at the mount. The count needn't outlast its mount, and each mount counts from 0.
- One bad read, of any block but a file's contents, does no lasting harm. The call that meets it may fail, and after the next mount everything synced is there. It never changes what a repair keeps, then or later. A read that returns an older whole version of a block needn't be noticed.
- A block that can't be read at all gives `device_failed`, in `mount`, `check` and `repair` too, and nothing is given up. It doesn't count as damage in these rules.
- Damage to one of the two headers is survived, and the next write or `sync` replaces it. It needn't be survived while a crash has left the other torn, or the other is damaged too.
- After damage to any one journal block, a mount and every later call either keep all that was synced or fail with `damaged`, even if a crash also tore the next write. A crash alone never gives `damaged`. That needn't hold for a batch that an earlier version wrote.
- Damage to the journal's last block loses nothing, since it has a copy, unless it ends one of the large commits in README.md's limits. If a crash or damage has left just one, the next write or `sync` saves a checkpoint first. Damage to one of the 7 or fewer blocks between the last checkpoint and that one fails the mount, which can't tell what pages it changed.
- A small commit is one that fits in one journal block. It takes one flush, and one more if contents, new pages or the block before have to be flushed first. A larger one always takes both. A checkpoint adds to that.
- An append rewrites its file's last block with the earlier bytes unchanged. So a device has to keep the promise in device.stet, that a torn write leaves each byte old or new.
- A volume that any earlier version wrote mounts as it is. Its first commit or checkpoint converts it, as a `sync` may, and then earlier versions can't be used on it.
- An `ImageFile` locks its file, and a second one on that file fails with `busy`, unless both can only read. On a file system that has no locks, nothing keeps a second one out.
- A volume can use up to half as much memory again as its cache, to remember where names and files are. It also keeps a bit for each file from an earlier mount that has been opened, or some 30 bytes for one whose id is far from the others'.
- `check` writes nothing, and returns the report that `repair` would. Neither needs recovery to have finished, and both fail with `needs_mount` when any other call would. A volume that doesn't mount can't be repaired.
- `damaged` includes a page that's damaged on the disk but whole in memory, which loses nothing. `lost` has only the files that still had a path, and every path in a report follows any move to "/lost+found".
- A repair keeps the path, bytes and handles of each file that could be opened and read whole, even if only from memory, or only after a new mount. One damaged page costs only what that page recorded. With several, more may be given up where keeping it would be a guess.
- A whole file that lost its name goes in "/lost+found", and so does a folder that lost its name and still has entries, not counting files that are removed. Each gets the lowest number from 1 that's free there. That folder is made only when needed, and is "/lost+found.1", ".2" and so on if a file has its name.
- A file that lost the record of its size, or of where any of its bytes are, is removed, and its handles fail with `missing`. So is one with a gap that a lost page may have filled.
- After a repair no call fails with `damaged` until there's new damage, and all space that nothing uses is free.
- A repair is one atomic change, and is synced when it returns. With no damage it does only what `sync` does.
- A repair never puts leftovers of `remove_all` in "/lost+found". One that a crash undid doesn't change what any two damaged pages cost. README.md has the limit beyond that.
- `repair` doesn't refuse, however much it would give up. Calling `check` first is the way to find that out.
- For nodes without stamps, `repair` goes by which pages account for exactly the blocks in use. If an upload does that as well as its own leaf does, both are given up, though just one branch was damaged. An upload is believed only if its own leaf is lost and it accounts for exactly the blocks that leaf had. That leaf has to be under a lost branch, or be a root whose remains don't name the upload.
- On a volume with stamps, `repair` looks for nodes without them only on a sign that no upload could give: the summary shows that a version from before stamps has been there, or no counted node is missing, or a branch or what's left of one names such a node.
- `repair` may fail with `no_space` and change nothing, but only if less is free than the volume's pages take, plus a few dozen blocks. The contents of leftovers count as free there, but their pages don't. Damage to just the summary or the bitmap is repaired even on a full disk.
- Neither call reads contents, unless a branch of the tree is damaged. A lost root may be taken for a branch, if the summary is lost too or a version from before stamps has used the volume.
- `repair` also mends damage that only the next mount would meet: in a header, the saved index or the journal's last few blocks, even if that's both copies of the last commit. That takes a checkpoint, and isn't in the report.
- A volume gets stamps when a file or a folder is made while its tree is one page, as on a new volume, or when a repair rebuilds its tree. Nodes that a version from before stamps made later have none, until they're changed. The others keep theirs.
