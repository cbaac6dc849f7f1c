# Reviews

## 2027-01-09, of 85ea0b2
Three bugs, each seen in the program as it's committed. None of them breaks a volume's structure.

### Bugs, worst first
**1. `remove` and `rename` panic if another task's commit takes the same name away meanwhile.**
- Input: a `SimulatedDisk` of 1,100 blocks, behind a plain disk that sleeps 1 ms before each read. Prepare it with a room of 16, format it with 100 inodes, create /job, and commit. Two tasks then each mount, call `remove("/job")`, and commit under one lock. The second sleeps 13 ms between its `mount` and its `remove`. It's the same if each renames /job to a name of its own, as workers that claim a job would.
- Right: the second task fails with `not_found` or `out_of_date`, as it does at the other delays from 0 to 21 ms. README says that "operations that edit needn't hold the lock", and NOTES.md only allows that one may fail.
- Seen: the whole program ends with code 101, and `Panic at fs/names.stet:102 "the name was just found in this bucket"`.

**2. `draft.roll_back()` doesn't return to `draft.checkpoint()` if operations came between them, and says nothing.**
- Input: on a `MemoryDisk`, commit /a with "keep". Call `volume.draft.checkpoint()`, `volume.write("/a", 0, "XX")`, `volume.write("/a", 2, "YY")`, `volume.draft.roll_back()` and `volume.commit()`.
- Right: /a reads "keep". README doesn't mention the two calls, but an importer can make them, and `checkpoint` is documented as marking "the state that `roll_back` returns to".
- Seen: the commit succeeds, and /a reads "XXep". Only the last operation was undone, so bytes that the caller took back overwrote the file.

**3. `format` can't format a device that takes room for more than a transaction's blocks.**
- Input: a device of 10,000 blocks with a room of 64, which needs one block more than a transaction has, as for a commit record, and answers `no_room(needed, 64)` if that doesn't fit. That's `Small { room: 64, overhead: 1 }` from tests/wiping_faults.tests. Call `format(100)`.
- Right: a formatted volume. The device keeps to the port's rules, and takes any transaction of up to 63 blocks. Commits and wiping work on it, if it was formatted some other way.
- Seen: "the transaction needs room for 65 blocks, and the journal has 64", and no volume. The caller has no way to ask for smaller transactions.

### Known gaps that could hurt a user, for the owner to decide
README or NOTES.md names each of these.
- **The log can keep most of what a wiping mount removed, even of files that were written just once.** With a room of 1,024, commit 500 small files. In one commit, remove each and create it again with a message. Then remove them all, and commit. 476 blocks of the disk still hold a message, and 25 hold names. If the messages are appended to the files instead, 466 do. Plainly saving and removing them leaves none.
- **Wiping that's cut short can't be finished.** Cut the power while a removed file of 100 KiB is being wiped. After recovery the file is gone, all 100 of its blocks keep their bytes, and no call wipes them.
- **An out-of-date mount reads another file's bytes, with no error.** Commit /mine. Mount B creates /other, and leaves that pending. Mount A removes /mine, saves "hunter2" in /theirs, and commits. B's read of /mine gives "hunter2".
- **A lost write to a file's new block passes the guard.** After "hunter2" was removed on an ordinary mount, a new file whose block was dropped from the transaction reads "hunter2".
- **One changed byte in the label shuts a sound volume for good,** even in the label's padding. The error, "the disk has no journal", is a blank disk's too, so a program that prepares blank disks would destroy the volume.
- **An empty directory may be impossible to remove.** With a room of 16, one that had held 300 files of 20,000 bytes needs 17. The last ticket accepted this.

### What else was tried, with no bug found
- README's examples, from an importing project. `remove_large_file` on 200 MiB, with a room of 16 and wiping, left none of it in a real image.
- A real image whose writer was killed 60 times, and that image through a link, grown and cut short.
- Three tasks, two of them wiping, doing random operations on one slow journal for 150 seeds, with `remove` and `rename` under the lock. A walk found the volume sound at the end of each.
- Odd names and those of 255 and 256 bytes, a file's last possible byte, exchanging a file with itself, 65,535 links, 200,000 long names in one directory, and a move under 3,000 directories. The last three took 4 s together.
- In a copy, the claims of the changed functions were still proved with these slips: a mount that drops its operations or wipes when it wasn't asked to, a journal that writes zeros for new blocks and records, a recovery that copies nothing, and a commit that ignores a halt. README now calls those jobs only tested.

## 2027-01-09, a second review, of f81decb
Five more bugs, each seen in the program as it's committed. The code hasn't changed since the review above, so its three are still open.

### Bugs, worst first
**1. On a user's own device, one task's commit can undo another's, and both succeed.**
- Input: a device of 1,000 blocks in memory that tasks share. Its `commit` never fails, and stores the blocks in ascending order, sleeping 10 ms before each. Format it with 100 inodes, and commit /f with "....". Two tasks each mount, and commit under one lock. The first writes "AA" at 0. The second sleeps 35 ms or 45 ms, and writes "BB" at 2.
- Right: /f reads "AABB", or the second commit is out of date, by rule 6 of NOTES.md. README says that "operations that edit needn't hold the lock". It only asks a device to store all of a transaction or none, and allows that an overlapping read "may see only part of it", as on the journal. Neither README nor the port asks for an order of blocks.
- Seen: both commits succeed, and /f reads "..BB". If each task creates a file instead, with a sleep of 45 ms, the second is refused with "inode 3 is free, but it's marked as allocated". If the device keeps the transaction's own order, no delay from 5 to 65 ms goes wrong.

**2. With just one damaged record, recovery can leave half a commit on the volume, and say nothing.**
- Input: a `SimulatedDisk` of 1,100 blocks, with a room of 16 and 100 inodes. Commit /a with "100" and /b with "000". Then:
  1. Write "050" to both, call `fail_step(10, :power_cut)`, commit, and `restart(_ => :kept)`.
  2. Flip a bit of the plain disk's block 1, which is the first record, and flush.
  3. Call `fail_step(1, :failure)` and `journal.open()`, which fails.
  4. Call `fail_step(0, :power_cut)` and `journal.open()`, which fails. Restart, losing the write to block 1 and garbling the one to block 2.
  5. Open the disk, and read both files.
- Right: both read "050", by rule 8. They do if it's block 2 that's damaged, or if steps 3 and 4 are left out. README says of the records that "only if both are damaged can it overlook a commit that's partly on the volume", and all the rest here are faults that the journal is meant to survive.
- Seen: `open` succeeds, /a reads "050", and /b reads "000".

**3. A refusal can give false reasons, and its text can leave out the true one.**
- Input: on a `MemoryDisk` of 1,000 blocks with 100 inodes, commit /a with 100 KiB and an empty /b. Call `exchange("/a", "/b")`. Plant one slip, that the indirect block keeps its old owner: `draft.set_owner(28, Owner.in_inode(2, :file, 9))`. Commit.
- Right: a refusal that says that block 28 is recorded as file 2's but belongs to file 3. Nothing else is wrong, since the transaction passes once that entry is mended. SPEC.md has the guard explain the changes that don't justify one another.
- Seen: 92 violations, of which the true one is last. The text gives ten like "block 29 is dropped by file 2 (block 9), but it's neither freed nor handed over", and "and 82 more". Those blocks were handed over, and the owner table says so. The text never mentions block 28.

**4. Removing each file and then trying to remove its directory takes minutes.**
- Input: on a `MemoryDisk`, commit /d with 200,000 empty files, named as "file-7.txt". For each, remove it, and then call `remove("/d")` and ignore `not_empty`, as a program that prunes empty directories does. Commit.
- Right: seconds. Removing the same files, and /d once at the end, takes 0.24 s. README's benchmark has 500,000 files in a directory.
- Seen: 555 s, on a machine that was running tests too. 10,000 files take 0.7 s, and 50,000 take 17 s.

**5. An operation that begins during a `format` is refused as a file system's bug, and isn't out of date.**
- Input: a `SimulatedDisk` of 10,000 blocks whose flushes sleep 10 ms, with a room of 16 and 100 inodes. Commit /old with "old". Two tasks each mount. One calls `format(100)` under the lock. The other sleeps for 40 to 200 ms, writes "x" to /old, and commits under the lock.
- Right: `out_of_date`, as when the write begins with the format. NOTES.md says that `format` "puts any mount's pending operations out of date", and that correct operations always pass.
- Seen: `Refused`, with "block 89 is given to directory 1 (block 0), but it's marked as free" and two more reasons. A caller that retries on `out_of_date` gives up.

### More known gaps that could hurt a user, for the owner to decide
README or NOTES.md names each of these.
- **One task's time limit shuts the journal for every task.** On a slow disk, a commit inside `tasks.within(3ms, …)` failed as unconfirmed. Another mount's read then failed with "the device couldn't read block 12", though the disk was sound.
- **Whoever can choose names can block another name.** A search of 2 s found 48 names that fill the buckets of "config". With those in the root of a nearly empty volume, creating /config fails with `buckets_full`.
- **README's `remove_large_file` can leave some of the file on a wiping mount.** With a room of 16, a file of 2,000,000 bytes, saved in four commits, left 576 of them in the log. Four larger sizes left none.
- **Losing both records gives half a commit, with no error.** They're neighbors, in the same 4 KiB of an image as the label. With both zeroed after step 1 of bug 2, /a reads "050" and /b reads "000".
- **A transaction that's given to the guard with no `since`, which is the default, can be undone.** A mount's write of "BB" was pending while `guard.commit` stored "AA" in the same block. Both commits succeeded, and the "AA" was lost.
- **An image that can't be written can't be read,** even with nothing to recover. Given a file from `io.open`, `journal.open()` fails with "the disk couldn't write block 1".

### What else was tried, with no bug found
- Correct transactions that the file system never makes: 7,500 wiping commits, each with random operations and then a random shuffle of where files', directories' and indirect blocks are. All passed, a walk found the volume sound, the files' first 12,000 bytes were unchanged, and every free block held zeros.
- A mount that goes on editing, listing and reading while it's out of date, with up to 60 operations for each of 3,000 seeds. It never panicked, and its commit was always out of date.
- 50,000 each of creating, writing, exchanging, resizing, linking, renaming, moving directories and removing, and 500,000 small appends, in large transactions on a wiping mount. Each kind took under 0.5 s.
