# Notes

## Open questions about the spec
- **When is a change safe from a crash?** The spec doesn't say. Here it's once `sync` has returned, as in other file systems, so that many calls can share one commit.
- **Who runs the background work?** The package starts no task. The program calls `recover` between its requests, or never does, and the answers are the same.
- **How few is "few reads"?** It's taken to mean a number that doesn't grow with the journal's length, apart from the index itself.

## Rules that must always hold
1. Every call returns what it would have after a full replay, even following a second crash during recovery.
2. A crash never loses what I synced, and never leaves half of a call.
3. An old directory change is never replayed onto a block since reused for contents.
4. Journal space is released only when nothing depends on it.
5. Mounting reads little more than the index, and my first file opens after a few more reads.
6. I can write while recovery is going on, without waiting for it to finish.
