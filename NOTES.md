# Notes

## Open questions about the spec
- SPEC.md speaks of a "supplied" file system, and none was given. The package supplies its own, with
  a format in the style of ext2.
- SPEC.md doesn't say what makes a commit atomic. That's left to the device under the guard, such as
  a journal, which has to store all of a transaction or none of it.

## Rules that must always hold
1. A block that gains a pointer was allocated in the same transaction, or was handed over by exactly
   one previous owner. No block ends up shared, leaked, or free while it's in use.
2. Link counts match the names, no name leads to a free inode, and nothing is cut off from the root.
3. A refused transaction changes nothing on disk, and the refusal says why.
4. A transaction from correct operations always passes, in whatever order its blocks arrive.
5. A check reads the transaction and a few related blocks. It never scans the volume.
