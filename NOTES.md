# Notes

## Open questions about the spec
- **When is a change safe from a crash?** The spec doesn't say. Here it's once `sync` has returned, as in other file systems, so that many calls can share one commit.
- **Who runs the background work?** The package starts no task. The program calls `recover` between its requests, or never does, and the answers are the same.
- **How few is "few reads"?** It's taken to mean a number that doesn't grow with the journal's length, apart from the index itself.
- **Should a volume survive a failed flush of its image file?** It doesn't. If it's mounted again before the machine restarts, a later power cut can turn synced bytes to zeros with no error, or lose the volume. Surviving that takes a device that bypasses the operating system's cache.
- **Should damage to the last batch be caught?** That batch is dropped, and a file that it removed can come back with another file's bytes and no error. A second copy of each batch would prevent that, for one more write in each commit.
- **Should recovery give up on a damaged journal block?** It doesn't release what a page still depends on, so `recover` fails at every mount, and in time so do writes. It could mark that block's pages as damaged for good, and go on.
- **Should contents have a checksum?** They have none, so a damaged byte is returned as it is. Checksums would make the tree larger, and change the format.

## Rules that must always hold
1. Every call returns what it would have after a full replay, even following a second crash during recovery.
2. A crash never loses what I synced, and never leaves half of a call.
3. An old directory change is never replayed onto a block since reused for contents.
4. Journal space is released only when nothing depends on it.
5. Mounting reads little more than the index, and my first file opens after a few more reads.
6. I can write while recovery is going on, without waiting for it to finish.
7. One bad read never silently loses what I synced or shows me another file's bytes.
8. A handle never reaches any file but its own.

## Other rules
- Paths start at the root, and extra slashes are ignored. A name has up to 255 bytes, is compared byte by byte, and can't be `.` or `..`. There are no links, owners or times.
- `create` fails if the name is taken. `rename` replaces a file with a file, or an empty folder with a folder. `remove` refuses a folder that isn't empty.
- A file's handle follows it through a rename, and fails with `missing` once it's removed. On any other mount, of any volume, a call that's given it fails with `stale` and changes nothing. That's so even if its file survived, and even if the volume needs mounting. Mounts are told apart by a random number of 63 bits.
- A file has up to 2^56 bytes. A gap reads as zeros and takes no space.
- A device has fewer than 2^32 blocks of 4 KiB. Its journal has from 128 blocks, plus one for each 125 MiB of the device, to 2^21. The index's areas take 1/64 of the device.
- A call is refused with `no_space`, and changes nothing, unless the most that it could need is free. That's a few dozen blocks at most, plus 103% of a write's size, even when it overwrites. `remove` and `resize` work on a full disk.
- Changes may be committed before `sync`, as they are by a step of `recover` that has work to do. There's no unmount, and dropping a volume is like a crash.
- If a change or a step of `recover` stops partway, because the device fails, its task is canceled or it meets damage, every later call fails with `needs_mount`. A call that only reads does no lasting harm if it fails.
- A damaged page, index or journal block fails with `damaged`, and there's no repair. A damaged page doesn't hold up recovery, which writes it home still damaged and reports nothing. If a journal block that's still needed is damaged, recovery can't finish, and writes stop once they need its space.
- One bad read, of any block but a file's contents, does no lasting harm. The call that meets it may fail, and after the next mount everything synced is there. A read is known to be bad by its checksum, so one that returns an older version of the same page or journal block isn't noticed.
- Damage to one of the two headers is survived, and the next write or `sync` replaces it. Until then the other is the only one, as it is after a crash that tears a header.
- Damage to the journal's very last batch looks like a crash during its write, so that batch is dropped. If later writes had built on it, a page that had gone home is `damaged`, and a file that the batch removed or overwrote may come back with other contents. If the last block is damaged and a crash also tears the write after it, all the batches in that block are dropped.
- An append rewrites its file's last block with the earlier bytes unchanged. So a device has to keep the promise in device.stet, that a torn write leaves each byte old or new.
- A volume in the first version's format mounts as it is, reading 8 more blocks. Its first commit or checkpoint converts it, and then the first version can't be used on it.
- An `ImageFile` locks its file, and a second one on that file fails with `busy`, unless both can only read. On a file system that has no locks, nothing keeps a second one out.
- A volume can use up to half as much memory again as its cache, to remember where names and files are.
