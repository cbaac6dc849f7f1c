# Notes

## Open questions about the spec
- Does a record that a power cut tore count as damaged? It does here. If a cut tears one record during
  an opening, and the other is damaged before the next, half a commit can be left. An opening has to
  rewrite records that read as whole, since a real file may not have saved them, and ruling this out
  would take a third record, which today's disks have no block for.

## Rules that must always hold
1. A block that gains a pointer was allocated in the same transaction, or was handed over by exactly
   one previous owner. No block ends up shared, leaked, or free while it's in use.
2. Link counts match the names, no name leads to a free inode, and nothing is cut off from the root.
3. A refused transaction changes nothing on disk, not even in a journal, and the refusal says why.
4. A transaction from correct operations always passes, in whatever order its blocks arrive. On a
   journal, it has to fit the room too.
5. A check reads the transaction and a few related blocks. It never scans the volume.
6. However several mounts' operations and commits are interleaved, the volume holds just what the
   successful commits' operations would give if those commits were carried out one after another.
   That holds in whatever order the device stores blocks, and with a lock only around commits.
7. A commit that's out of date changes nothing on disk, not even in a journal, and a lone mount is
   never out of date, unless its volume is formatted or written to under it.
8. Wherever the power is cut under a journal, the reopened volume holds every commit that succeeded,
   and all or none of the one under way, files' bytes included. That holds with one record damaged,
   however many openings then fail or are cut.
9. A commit that's too large for the room changes nothing on disk, not even in the journal.
10. Recovery never copies a damaged block of the journal to the volume, and its work depends on the
    room, never on the volume's size.
11. When a wiping mount's commit has succeeded, every block that it left newly free holds only zeros.
12. A mount that doesn't ask for wiping wipes nothing, and pays nothing for it.
13. Whatever other tasks commit meanwhile under the lock, no call ends the program.
14. Nothing that was rolled back is committed.
15. A transaction that's right but for one block's recorded owner is refused for that reason alone.

## Other rules
- The package's own file system is the "supplied" one of SPEC.md.
- The device makes a commit atomic, and the journal is such a device. A device doesn't store on a
  condition, so tasks hold a lock around their commits.
- A journal's room is at least 16, and has to leave the device at least one block.
- Each block that a commit stores takes room, unless it's in the data area and was free before that
  commit. Being refused or out of date comes before being too large, and a check doesn't look at room.
- On a journal, a commit that's refused, out of date, too large or empty makes no write and no flush.
  Any other flushes at most four times, apart from its wiping.
- After a write or a flush fails, every read and commit fails until the disk is opened again. A read
  that fails only fails its own call. If that's the journal's read of the superblock or the bitmap, the
  commit fails as unconfirmed, though it wrote nothing. A write or a flush that's canceled has failed.
- A wiping mount's commit zeroes each block that it leaves free, if that was in use before it or it
  wrote it. It leaves other free blocks alone. So such a mount can't store bytes in a free block.
- Wiping takes no room, and a commit with nothing to wipe writes and flushes as on an ordinary mount.
  A commit is refused, out of date or too large just as it would be there, and then wipes nothing.
- If wiping can't be finished, for any reason, the commit fails as unconfirmed, though its operations
  are stored. No later commit or recovery finishes it. Another commit that lands first is such a reason.
- A commit counts once, however much it wipes. A mount that begins during the wiping isn't out of date,
  unless a raw edit reads a block that's then wiped.
- Preparing a disk clears its journal and its volume's superblock, and doesn't erase the other blocks.
  The count of commits begins again, so don't keep a mount from before it. If it's cut, the disk is as
  it was, has no journal, or is prepared.
- Opening a prepared disk always writes and flushes, even if there's nothing to recover.
- If an opening was cut short, finish it with this version of the package. One from before records had
  versions takes those that a recovery wrote for damaged.
- An image's disk is the whole blocks that the file had when it was wrapped, up to 2^32 - 1 of them.
- Blocks are 1 KiB. A volume has fewer than 2^32 blocks and inodes, a file holds a little over
  16 GiB and has up to 65,535 names, and a name is 1 to 255 bytes of UTF-8.
- Every path starts at the root, and extra slashes are ignored. `.` and `..` are refused.
- A directory turns a name away if all 12 of its buckets are full, which can take as few as 36 long names
  whose hashes collide with it. A directory keeps its blocks until it's removed. It's never shrunk, so
  the answer to one that's too large to remove is README's advice on choosing the room.
- A directory's depth has no limit, and a moved directory's ancestors count as related blocks. A few
  thousand reads to explain a bad transaction are acceptable.
- `rename` replaces a file with a file, and never replaces a directory. If both paths are names of
  one file, the first name goes.
- An operation that fails leaves the pending transaction as it was. A commit that fails, for any
  reason, even one failed read, drops all of the operations since the last one.
- A write to a free block passes, as does a write that changes nothing.
- A file's new block needn't be written in the transaction that allocates it. The guard checks
  structure, and a file system may have stored the bytes earlier.
- A refusal lists the violations from the first of three stages that finds any: blocks that can't be
  decoded; pointers, bits and link counts; and then sizes, loops and names' places. A leaked tree
  that's much larger than its transaction is only listed in part.
- Where an explanation gives a name, its control characters are escaped, as in `\u{a}`.
- If a check runs into damage that was already on the disk, it fails with `damaged`, or refuses
  the transaction as if that had done it. It doesn't look for such damage, so a transaction may also
  pass beside it, and it isn't a way to repair a volume.
- `format` is the only write that doesn't go through the guard. If it fails partway, the device holds
  the old volume or one that won't mount. It puts any mount's pending operations out of date.
- If the volume's layout has changed since a guard was opened, as after a `format` with other counts,
  its checks and commits fail with `other_volume`. Such a mount's reads aren't checked, so mount again.
- A transaction that rewrites blocks with what they held isn't a commit of nothing, so it puts other
  mounts out of date. An operation that writes no block, such as a write of no bytes, isn't pending.
- Only `check` and `commit` say that a mount is out of date. Until then it sees its pending blocks
  over the newer volume, so its reads may be wrong, and an operation may fail, even with `damaged`.
- What a failed or rolled back operation read can still put its mount out of date, until nothing is
  pending.
- Writing no bytes to a file doesn't change its size.
