# Reviews

## 2027-01-09, of 85ea0b2
Three bugs, each seen in the program as it's committed. None of them breaks a volume's structure.

### Bugs, worst first
**1. `remove` and `rename` panic if another task's commit takes the same name away meanwhile.**
- Input: a `SimulatedDisk` of 1,100 blocks, behind a plain disk that sleeps 1 ms before each read. Prepare it with a room of 16, format it with 100 inodes, create /job, and commit. Two tasks then each mount, call `remove("/job")`, and commit under one lock. The second sleeps 13 ms between its `mount` and its `remove`. It's the same if each renames /job to a name of its own, as workers that claim a job would.
- Right: the second task fails with `not_found` or `out_of_date`, as it does at the other delays from 0 to 21 ms. README says that "operations that edit needn't hold the lock", and NOTES.md only allows that one may fail.
- Seen: the whole program ends with code 101, and `Panic at fs/names.stet:102 "the name was just found in this bucket"`.

**2. `draft.roll_back()` doesn't return to `draft.checkpoint()` if operations came between them, and says nothing.**
- Input: on a `MemoryDisk`, commit /a with "keep". Call `volume.draft.checkpoint()`, `volume.write("/a", 0, "XX")`, `volume.write("/a", 2, "YY")`, `volume.draft.roll_back()` and `volume.commit()`.
- Right: /a reads "keep". README doesn't mention the two calls, but an importer can make them, and `checkpoint` is documented as marking "the state that `roll_back` returns to".
- Seen: the commit succeeds, and /a reads "XXep". Only the last operation was undone, so bytes that the caller took back overwrote the file.

**3. `format` can't format a device that takes room for more than a transaction's blocks.**
- Input: a device of 10,000 blocks with a room of 64, which needs one block more than a transaction has, as for a commit record, and answers `no_room(needed, 64)` if that doesn't fit. That's `Small { room: 64, overhead: 1 }` from tests/wiping_faults.tests. Call `format(100)`.
- Right: a formatted volume. The device keeps to the port's rules, and takes any transaction of up to 63 blocks. Commits and wiping work on it, if it was formatted some other way.
- Seen: "the transaction needs room for 65 blocks, and the journal has 64", and no volume. The caller has no way to ask for smaller transactions.

### Known gaps that could hurt a user, for the owner to decide
README or NOTES.md names each of these.
- **The log can keep most of what a wiping mount removed, even of files that were written just once.** With a room of 1,024, commit 500 small files. In one commit, remove each and create it again with a message. Then remove them all, and commit. 476 blocks of the disk still hold a message, and 25 hold names. If the messages are appended to the files instead, 466 do. Plainly saving and removing them leaves none.
- **Wiping that's cut short can't be finished.** Cut the power while a removed file of 100 KiB is being wiped. After recovery the file is gone, all 100 of its blocks keep their bytes, and no call wipes them.
- **An out-of-date mount reads another file's bytes, with no error.** Commit /mine. Mount B creates /other, and leaves that pending. Mount A removes /mine, saves "hunter2" in /theirs, and commits. B's read of /mine gives "hunter2".
- **A lost write to a file's new block passes the guard.** After "hunter2" was removed on an ordinary mount, a new file whose block was dropped from the transaction reads "hunter2".
- **One changed byte in the label shuts a sound volume for good,** even in the label's padding. The error, "the disk has no journal", is a blank disk's too, so a program that prepares blank disks would destroy the volume.
- **An empty directory may be impossible to remove.** With a room of 16, one that had held 300 files of 20,000 bytes needs 17. The last ticket accepted this.

### What else was tried, with no bug found
- README's examples, from an importing project. `remove_large_file` on 200 MiB, with a room of 16 and wiping, left none of it in a real image.
- A real image whose writer was killed 60 times, and that image through a link, grown and cut short.
- Three tasks, two of them wiping, doing random operations on one slow journal for 150 seeds, with `remove` and `rename` under the lock. A walk found the volume sound at the end of each.
- Odd names and those of 255 and 256 bytes, a file's last possible byte, exchanging a file with itself, 65,535 links, 200,000 long names in one directory, and a move under 3,000 directories. The last three took 4 s together.
- In a copy, the claims of the changed functions were still proved with these slips: a mount that drops its operations or wipes when it wasn't asked to, a journal that writes zeros for new blocks and records, a recovery that copies nothing, and a commit that ignores a halt. README now calls those jobs only tested.
