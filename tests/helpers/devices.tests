// Devices for tests. All but SharedDisk wrap the device that's already provided.

import ../../device { Block, BlockNumber, Device, Transaction, zero_block }
import ../../filesystem { FileSystem }
import ./workload { Operation, perform }

// Fails the read or the commit that has this many others before it.
pub data Failing { reads_before: Int = -1, commits_before: Int = -1 }

pub Failing is Device {
  forward block_count

  fn read(edit self, number: BlockNumber) -> Device.read {
    @reads_before -= 1
    if @reads_before == -1 { :failed } else { Device.read(number) }
  }

  fn commit(edit self, transaction: Transaction) -> Device.commit {
    @commits_before -= 1
    if @commits_before == -1 { :failed } else { Device.commit(transaction) }
  }
}

// Takes room for each of a transaction's blocks, free ones too, and for its own overhead.
pub data Small { room: Size, overhead: Size = 0 }

pub Small is Device {
  forward block_count, read

  fn commit(self, transaction: Transaction) -> Device.commit {
    needed = transaction.blocks.size + @overhead
    if needed > @room { :no_room(needed, @room) } else { Device.commit(transaction) }
  }
}

// Shows the device as a transaction would leave it.
pub data Preview { transaction: Transaction }

pub Preview is Device {
  forward block_count, commit

  fn read(self, number: BlockNumber) -> Device.read {
    if @transaction.blocks.get(number) is some(block) { :ok(block) } else { Device.read(number) }
  }
}

// Has a rival mount commit just ahead of the read that has this many others before it. The rival
// adds `operations` to what it has pending only then, so they see what was stored before that read.
pub unique type Overtaking {
  pub rival: FileSystem,
  pub reads_before: Int,
  pub operations: List<Operation> = [],
}

pub fn Overtaking.has_committed(self) -> Bool { @reads_before < 0 }

fn Overtaking.overtake(edit self) {
  for operation in @operations {
    if perform(edit @rival, operation) is some(problem) { fail problem }
  }

  @rival.commit()
}

pub Overtaking is Device {
  forward block_count, commit

  fn read(edit self, number: BlockNumber) -> Device.read {
    @reads_before -= 1
    if @reads_before == -1 {
      @overtake() catch problem { panic("{problem}") }
    }

    Device.read(number)
  }
}

// A device in memory that tasks can share.
pub shared type SharedDisk { pub size: u32, pub blocks: Map<BlockNumber, Block> = Map() }

pub SharedDisk is Device {
  fn block_count(self) -> u32 { @size }
  fn read(self, number: BlockNumber) -> Device.read { :ok(@blocks.get(number) else zero_block) }

  fn commit(edit self, transaction: Transaction) -> Device.commit {
    for number, contents in transaction.blocks { @blocks[number] = contents }
    :done
  }
}
