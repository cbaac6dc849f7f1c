# Notes

## Rules that must always hold
1. A block that gains a pointer was allocated in the same transaction, or was handed over by exactly
   one previous owner. No block ends up shared, leaked, or free while it's in use.
2. Link counts match the names, no name leads to a free inode, and nothing is cut off from the root.
3. A commit that's refused, out of date or too large for the room changes nothing on disk, not even
   in a journal.
4. A refusal says why. A transaction that's right but for one block's recorded owner is refused for
   that reason alone.
5. A transaction from correct operations always passes, in whatever order its blocks arrive. On a
   journal, it has to fit the room too.
6. A check reads the transaction and a few related blocks. It never scans the volume.
7. Apart from `format` and the zeros of wiping, the file system stores nothing that the guard hasn't
   checked.
8. However several mounts' operations and commits are interleaved, the volume holds just what the
   successful commits' operations would give if those commits were carried out one after another,
   and no call ends the program. That holds in whatever order the device stores blocks, and with a
   lock only around commits.
9. A lone mount is never out of date, unless its volume is formatted or written to under it.
10. Nothing that was rolled back is committed.
11. Wherever the power is cut under a journal, the reopened volume holds every commit that succeeded,
    and all or none of the one under way, files' bytes included. That holds with one record damaged,
    however many openings then fail or are cut. A record that a cut tore counts as damaged.
12. Recovery never copies a damaged block of the journal to the volume, and its work depends on the
    room, never on the volume's size.
13. When a wiping mount's commit has succeeded, every block that it left newly free holds only zeros.
    Any other mount wipes nothing, and pays nothing for wiping.

## Other rules
### The file system
- A volume has fewer than 2^32 blocks and inodes, a file holds a little over 16 GiB and has up to
  65,535 names, and a name is 1 to 255 bytes of UTF-8. A directory's depth has no limit.
- Every path starts at the root, and extra slashes are ignored. `.` and `..` are refused.
- A directory turns a name away if all 12 of its buckets are full, which can take as few as 36 long
  names whose hashes collide with it.
- `rename` replaces a file with a file, and never replaces a directory. If both paths are names of
  one file, the first name goes.
- Writing no bytes to a file doesn't change its size, and leaves nothing pending.
- If `format` fails partway, the device holds the old volume or one that won't mount.

### The guard
- A write to a free block passes, as does a write that changes nothing.
- A refusal lists the violations from the first of three stages that finds any: blocks that can't be
  decoded; pointers, bits and link counts; and then sizes, loops and names' places. A leaked tree
  that's much larger than its transaction is only listed in part.
- Where an explanation gives a name, its control characters are escaped, as in `\u{a}`.
- If a check runs into damage that was already on the disk, it fails with `damaged`, or refuses
  the transaction as if that had done it. It doesn't look for such damage, so a transaction may also
  pass beside it, and it isn't a way to repair a volume.
- If the volume's layout has changed since a guard was opened, as after a `format` with other counts,
  its checks and commits fail with `other_volume`. Such a mount's reads aren't checked, so mount again.

### Several mounts
- A `format` puts any mount's pending operations out of date. So does a commit that only rewrites
  blocks with what they held.
- Only `check` and `commit` say that a mount is out of date. Until then it sees its pending blocks
  over the newer volume, so its reads may be wrong, and an operation may fail, even with `damaged`.
- What a failed or rolled back operation read can still put its mount out of date, until nothing is
  pending.

### The journal
- The room has to leave the device at least one block.
- Being refused or out of date comes before being too large.
- A write or a flush that's canceled has failed.
- A read that fails only fails its own call. If that's the journal's read of the superblock or the
  bitmap, the commit fails as unconfirmed, though it wrote nothing.
- Preparing a disk clears its volume's superblock. The count of commits begins again, so don't keep a
  mount from before it. If it's cut, the disk is as it was, has no journal, or is prepared.
- Opening a prepared disk always writes and flushes, even if there's nothing to recover.
- If an opening was cut short, finish it with this version of the package. One from before records had
  versions takes those that a recovery wrote for damaged.
- An image's disk is the whole blocks that the file had when it was wrapped, up to 2^32 - 1 of them.

### Wiping
- A wiping mount's commit is refused, out of date or too large just as an ordinary mount's would be.
- A commit counts once, however much it wipes. A mount that begins during the wiping isn't out of date,
  unless a raw edit reads a block that's then wiped.
