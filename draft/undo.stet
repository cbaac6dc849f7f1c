// Undoing edits. There are two points to go back to, each with its own log: the caller's
// checkpoint, and the start of the operation that's running. Neither takes back what was read.

part of draft

// What the pending transaction held at some point, for each block that has been written since.
type Undo { earlier: Map<BlockNumber, Block?> = Map() }

fn Undo.note(edit self, pending: Transaction, number: BlockNumber) {
  if not @earlier.has(number) { @earlier[number] = pending.blocks.get(number) }
}

fn Undo.restore(edit self, edit pending: Transaction) {
  for number, earlier in replace(edit @earlier, Map()) {
    if earlier is some(contents) {
      pending.write(number, contents)
    } else {
      pending.blocks.swap_remove(number)
    }
  }
}

// Has to be called before each write to the pending transaction.
fn Draft.note_for_undo(edit self, number: BlockNumber) {
  if edit @to_checkpoint is some(undo) { undo.note(@pending, number) }
  if edit @to_operation is some(undo) { undo.note(@pending, number) }
}

// Runs an operation of the file system, and undoes it if it fails. Half of one would be refused,
// and would take the rest of the transaction with it.
internal fn Draft.all_or_nothing<E>(edit self, operation: fn(edit Draft) fails E)
    fails DiskError | E {
  // Whatever an operation reads is kept, apart from the count of commits.
  claim never uses Device.read except [Reads.read, read_commit_count]

  @editing((edit draft) => {
    draft.to_operation = Undo {}
    operation(edit draft) catch problem {
      if edit draft.to_operation is some(undo) { undo.restore(edit draft.pending) }
      draft.to_operation = none
      fail problem
    }

    draft.to_operation = none
  })
}

// Marks the state that `roll_back` returns to, in place of any earlier mark.
pub fn Draft.checkpoint(edit self) {
  @to_checkpoint = if @pending.blocks.is_empty() { none } else { Undo {} }
}

// Undoes every operation and raw edit since the checkpoint, which stays where it is. With no
// checkpoint in this transaction, it leaves nothing pending.
pub fn Draft.roll_back(edit self) {
  if edit @to_checkpoint is some(undo) {
    undo.restore(edit @pending)
  } else {
    @pending = Transaction {}
  }
}
