# Notes

## Rules that must always hold
1. A snapshot has every transaction from before its dividing line, and no part of any after it.
2. A transaction changes all of its records or none, and nobody sees it half done.
3. An old value is saved at most once, and only if the copier still needs it.
4. Taking a snapshot, abandoning one or trimming an archive never changes a live table, and never makes a commit fail.
5. Saved values never take more than the spare space, and no writer waits for the copier to make room.
6. A snapshot of changes misses no change since its base, across restarts too, and has no record that didn't change.
7. A snapshot is reported as finished only if the sink that was started got each record once, and is the one that's told to finish, whatever sinks a program provides. An archive by then holds all of it, and it would survive a power cut. Any other snapshot is absent from the archive, or whole.
8. A writer never reads or changes a table other than its own.
9. A replica's image is always a whole table as it was at one line.
10. A restored table is exactly the table at that snapshot's line, or there's no table.
11. Every snapshot that an archive lists can be restored, unless its files were harmed from outside. A trim never removes one of the newest that it was asked to keep, or one that they need.
12. An archive that holds snapshots takes more only from the table that stored its newest, or from one restored from it since then.
13. Listing, checking and restoring change nothing that's stored, and never make a snapshot or a trim fail.
14. Unless files were harmed from outside, restoring the newest never misses a snapshot that had finished before it began. A list has that one or a later one, and a check covers one.
15. The package reaches no files outside an archive's folder.

## Other rules
### Tables and snapshots
- One snapshot runs at a time. Another `begin` fails with `:busy`, and doesn't wait.
- Writing the bytes that a record already has isn't a change, and neither is restoring. A record that changes and then changes back has changed.
- Until a new table has finished a snapshot, its base is a table of zeros.
- A snapshot's records come in no particular order. An abandoned snapshot uses up its number, and a restored table doesn't reuse a damaged one's.
- A writer that's stopped partway through a handover fails the snapshot with `:not_delivered`. The commit stands.
- A cancel or a deadline fails `finish` with `:canceled` if it has anything left to copy or to wait for, which abandons the snapshot. It fails `begin` too, if that's waiting for an earlier snapshot's handovers. A sink has until 5 s after the cancel to start or to finish, and then either call fails.
- Each stripe has an equal share of the spare space, so a busy one hands values over even while others have room. If a share is smaller than one record, every needed value is handed over. A slow sink slows the writer that does that.
- A `Snapshot` panics even if it's only dropped in another table. A `Writer` panics there before its change runs, unless the call has no ids or bad ones, and that stops only its task.
- If a restored table is lent to a second `with` after it has been used, `Snapshot.begin` panics.

### Sinks
- A sink may call another sink, or write to another table. It sees those that were provided before it. `start` and `finish` may wait, so neither a `put` nor a locked type's method can call them.
- A `Replica` holds a snapshot's records beside its image until that finishes, or the next one starts. It keeps that room for the next, unless it's over a quarter of the image's size.
- A `Replica` that refuses a table's changes takes them again after a full snapshot. Each restored table counts as another table. Its tables' stripes, spare space and batches may differ.

### Storing in an archive
- If two programs' snapshots overlap in one folder, either or both may fail with `:not_delivered`.
- A snapshot fails with `:not_delivered` after a disk error, or if its unfinished file is removed, cut short or replaced by a copy, even one that has all of its records.
- What an unfinished snapshot leaves in an archive is gone once the next one finishes.
- An archive leaves other files in its folder alone, and follows no link there. Its files get the program's usual permissions.

### Damage and loss
- A restore that meets damage never steps back to an older snapshot.
- A missing folder is a `:disk` error and never `:empty`, so that a mistyped path doesn't start a table from zeros.
- An archive that's `:lost` lists nothing, and a restore by number fails with `:not_stored`. It takes a snapshot from any table, as an empty one does, and then no longer reports the loss.
- An archive that has lost its marker goes by the id in its snapshots, and the next snapshot puts the marker back. If they disagree, or there are two markers, reading fails with `:mixed` and snapshots are refused.
- If two files have one snapshot's number, that snapshot counts as swapped.
- The next snapshot shows a swap by its label, which names its base and the one that was stored before it. It's believed even if its records aren't sound, or it counts as swapped itself. So a copy's 8 between your own 7 and 9 has both 7 and 8 reported. It's passed over for the one after it if that label is damaged or another archive's, or if two files have its number.

### Trimming
- A trim's count includes snapshots that are listed as damaged, and leaves out those that were deleted by hand.
- A trim checks the snapshots that it keeps even if it has nothing to remove.
- A trim that's stopped partway leaves some of the older snapshots still listed. The next one returns only those that it removes itself.
- A trimmed snapshot is as if it had never been stored, even to a list, a check or a restore that's under way. A restore of the newest starts again with the one that's newest then. But if a trim's empty `trimmed-…` file is lost, its snapshot looks as if it was deleted by hand.
- A reader lists the folder again each time that a trim begins meanwhile, with no limit. It can tell because each trim that removes something first replaces the empty file `snaptable.trimmed`.
