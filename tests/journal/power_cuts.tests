// The power is cut at every write and flush of a commit, a recovery, a format and a preparation.

import ../../device { Device }
import ../../filesystem
import ../../journal
import ../../journal_error { JournalError }
import ../../layout { LayoutError }
import ../../plain_disk { PlainDisk }
import ../../simulated_disk { Fault, SimulatedDisk }
import ../helpers/journaled { cut, disk_with, inode_count, reopened_files, room, try_to_open }
import ../helpers/stopping {
  commit_each, disk_with_accounts, expect_old_or_new, replacing, stop_everywhere, stop_replacing,
  transfer,
}
import ../helpers/workload { Operation, new_file, perform }

test "the new file does take the old one's block" with PlainDisk = disk_with("/old", "old") {
  with Device = journal.open() {
    var volume = filesystem.mount()
    block = volume.stat("/old").1.pointers[0]
    for operation in replacing() { _ = perform(edit volume, operation) }
    expect volume.stat("/new").1.pointers[0] == block
  }
}

test "a file that takes another's block is never seen under the old name" {
  var outcomes = Set<(Text, Int)>()
  for run in stop_replacing(:power_cut) {
    for round in 0..20 {
      var disk = copy run.disk
      cut(edit disk, round)
      files = reopened_files(edit disk)
      expect_old_or_new(files, run.confirmed)
      outcomes.add((files, run.confirmed))
    }
  }

  expect outcomes.size == 3
}

test "a block that's rewritten, freed and used again never goes back to older bytes" {
  states = ["a=one", "a=two", "", "b=three"]
  transactions: List<List<Operation>> = [
    [:write("/a", 0, "two".bytes)],
    [:remove("/a")],
    new_file("/b", "three"),
  ]
  runs = stop_everywhere(
    disk_with("/a", "one"),
    :power_cut,
    (edit disk) => commit_each(edit disk, transactions),
  )

  expect runs.last()?.confirmed == 3
  for run in runs {
    for round in 0..10 {
      var disk = copy run.disk
      cut(edit disk, round)
      expect states[run.confirmed..].first_items(2).has(reopened_files(edit disk))
    }
  }
}

test "an opening finishes a commit that was cut, and the next one only clears the records" {
  var disk = disk_with_accounts()
  with PlainDisk = edit disk, Device = journal.open() {
    PlainDisk.fail_step(10, :power_cut)
    expect not transfer()
  }

  disk.restart(_ => :kept)
  for expected in [(8, 4), (2, 1)] {
    (writes, flushes) = (disk.writes, disk.flushes)
    expect reopened_files(edit disk) == "a=050 b=050"
    expect (disk.writes - writes, disk.flushes - flushes) == expected
  }
}

// Returns 1 if the opening finished.
fn open_once(edit disk: SimulatedDisk) -> Int {
  with PlainDisk = edit disk { Int(try_to_open()) }
}

test "a recovery may be cut too, after a power cut or a stop with the power on" {
  set_time_limit(120s)
  fault = each(Fault.all)
  round = each(0..5)
  for run in stop_replacing(fault) {
    var start = copy run.disk
    if fault == :power_cut { cut(edit start, round) }
    for recovery in stop_everywhere(start, :power_cut, open_once) {
      var disk = copy recovery.disk
      cut(edit disk, round + Int(fault == :power_cut))
      files = reopened_files(edit disk)
      expect_old_or_new(files, run.confirmed)

      // Once an opening has finished, nothing changes what the later ones show.
      if recovery.confirmed == 1 { expect files == reopened_files(edit start) }
      cut(edit disk, 1)
      expect reopened_files(edit disk) == files
    }
  }
}

test "a recovery may be cut again and again, though each cut garbles what it was writing" {
  steps_before = each(0..14)
  for run in stop_replacing(:power_cut) {
    var disk = copy run.disk
    cut(edit disk, 2)
    for _ in 0..4 {
      disk.fail_step(steps_before, :power_cut)
      _ = open_once(edit disk)
      disk.restart(_ => :garbled)
    }

    expect_old_or_new(reopened_files(edit disk), run.confirmed)
  }
}

test "a commit may be cut when the last program stopped with the power on" {
  set_time_limit(120s)
  round = each(0..8)
  for run in stop_replacing(:failure) {
    var opened = copy run.disk
    before = reopened_files(edit opened)
    nexts = stop_everywhere(run.disk, :power_cut, (edit disk) => commit_each(edit disk, [
      [:create_file("/z")],
    ]))
    for next in nexts {
      var disk = copy next.disk
      cut(edit disk, round)
      files = reopened_files(edit disk)
      if files != "{before} z=" {
        expect next.confirmed == 0
        expect_old_or_new(files, run.confirmed)
      }
    }
  }
}

test "a format that's cut leaves the old volume, the new one or none" {
  runs = stop_everywhere(disk_with("/old", "old"), :power_cut, (edit disk) => {
    with PlainDisk = edit disk, Device = journal.open() { filesystem.format(inode_count) } catch _ {
      return 0
    }

    1
  })

  var outcomes = Set<Text>()
  for run in runs {
    for round in 0..6 {
      var disk = copy run.disk
      cut(edit disk, round)
      files = mounted_files(edit disk)
      expect files == "" or run.confirmed == 0
      outcomes.add(files)
    }
  }

  expect outcomes.keys().sorted() == ["", "no volume", "old=old"]
}

fn mounted_files(edit disk: SimulatedDisk) -> Text {
  with PlainDisk = edit disk, Device = journal.open() {
    _ = filesystem.mount() catch LayoutError.not_a_volume { return "no volume" }
  }

  reopened_files(edit disk)
}

test "preparing a disk again forgets the commit that was cut" {
  for run in stop_replacing(:power_cut) {
    for round in 0..6 {
      var disk = copy run.disk
      cut(edit disk, round)
      with PlainDisk = edit disk {
        journal.prepare(room)
        with Device = journal.open() {
          expect filesystem.mount() fails problem
            and "{problem}" == "the device doesn't hold a volume"
        }
      }
    }
  }
}

test "a preparation that's cut leaves the disk as it was, with no journal, or with no volume" {
  var outcomes = Set<Text>()
  for run in stop_replacing(:power_cut) {
    var start = copy run.disk
    cut(edit start, 0)
    preparations = stop_everywhere(start, :power_cut, (edit disk) => {
      with PlainDisk = edit disk { journal.prepare(room) } catch _ { return 0 }
      1
    })

    before = reopened_files(edit start)
    for preparation in preparations {
      for round in 0..4 {
        var disk = copy preparation.disk
        cut(edit disk, round)
        files = mounted_files(edit disk) catch JournalError.no_journal { "no journal" }
        expect files == "no volume" or preparation.confirmed == 0
        outcomes.add(if files == before { "as it was" } else { files })
      }
    }
  }

  expect outcomes.keys().sorted() == ["as it was", "no journal", "no volume"]
}
