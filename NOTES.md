# Notes

## Open questions
- **Who takes an old value that a writer "hands over directly"?** SPEC.md doesn't say. Here the writer gives it to the snapshot's destination itself, once it has let go of its locks. So a writer never waits for the copier, even one that has stalled, but a slow destination does slow that writer.
- **Changes since when?** Here a snapshot of changes is since the last snapshot that *finished*, so an abandoned one loses nothing.

## Rules that must always hold
1. A snapshot has every transaction from before its dividing line, and no part of any after it.
2. A transaction changes all of its records or none, and nobody sees it half done.
3. An old value is saved at most once, and only if the copier still needs it.
4. Taking or abandoning a snapshot never changes the live table, and never makes a commit fail.
5. Saved values never take more than the spare space, and no writer waits for the copier to make room.
6. A snapshot of changes misses no change since the last finished snapshot, and has no record that didn't change.
7. A snapshot that lost a record is never reported as finished.
