# Reviews

## 2027-01-08, at 5c1e9b0
I read all of the package, and tried the archive through a caller of my own, on a real disk (ext4). The replica was only read. These all gave right answers:
- 883 random histories of storing, going back, abandoning, damaging, deleting and trimming (3,175 trims), compared with a plain model. Their records had 1 byte to just over 128 KiB, in 1 to 512 stripes.
- 500 kills at random moments of storing and trimming, each followed by a check, a restore and another trim.
- The largest and smallest counts and numbers, a table with no records, a folder reached by a link, an archive inside another, and README.md's example run twice at once.
- Other files with odd or similar names, a pipe or a link in a snapshot's place, a lost marker, and a trimmed snapshot that's put back.

### Bugs, worst first
Tables have 4 records of one byte, unless it says otherwise.

**1. While another program stores and trims, a restore of the newest can silently give an older snapshot.**
- Input: store 1,999 full snapshots of 1, 0, 0, 0, and then number 2,000, of 2, 0, 0, 0. Eight programs each call `archive.restore()` 40 times. Meanwhile a ninth restores the newest, stores a full snapshot (2,001) and calls `trim(1)`.
- Right: every restore gives 2, 0, 0, 0. Snapshot 2,000 had finished before any reader began. README.md says that restoring works during a trim, and NOTES.md that it starts again with the one that's newest then.
- Seen: in 3 of 150 rounds, one restore succeeded with snapshot 1,999, as 1, 0, 0, 0. No program was paused, and the folder had no other files.

**2. While another program stores and trims, a reader can be told that the archive is empty.**
- Input: a folder has one snapshot and 500 files of my own. One program stores a full snapshot and calls `trim(1)`, over and over. For 20 s, four others keep calling `restore()`, one `list()` and one `check()`.
- Right: each restore gives a table, and each list has a snapshot, since the archive holds one at every moment.
- Seen: 4 of 138,000 restores failed with `:empty`, and one list was empty. With 2,000 other files, 20 of 37,500 restores failed so. With no other files it took a pause: of 300 times that I stopped a reader (SIGSTOP) for one store and trim, 6 gave `:empty`.
- README.md's example takes `:empty` as its cue to start from zeros. Paused for 0.3 s as it listed a folder with 1,200 other files, it did that in 5 of 25 runs. It served from a table of zeros, and then failed when its snapshot was refused. The backups were unharmed.

**3. Once the marker is lost, one unreadable snapshot blocks all the others.**
- Input: take TICKET.md's archive (1, 2, 3, 5, 6). Move snapshot 2's file elsewhere, leave a symbolic link in its place, and delete the `.archive` marker.
- Right: 2 is listed as damaged, the newest restores as 5, 6, 9, 7, and `trim(3)` removes 1 and 2, as they all do with the marker. NOTES.md says that an archive without its marker goes by the id in its snapshots, and 3, 5 and 6 don't need 2.
- Seen: `list`, `check`, `restore` and `trim` all fail with a disk error, "it's a symbolic link, which isn't followed".

**4. A trim of a very long archive takes over 64 MiB.**
- Input: 600,000 snapshots, which is one a minute for 14 months, with a full one each day. A script wrote their files, modeled on real ones. Call `trim(590_000)`.
- Right: at most 64 MiB, as TICKET.md says.
- Seen: it removed 8,640, and the process peaked at 67.5 MiB. With 525,600 snapshots, the highest peak was 62.5 MiB.

### Known gaps, for the owner to decide
README.md or NOTES.md allows each of these, but it could hurt a user.
- **After `trim(1)`, losing one file makes the archive look new.** I deleted the only snapshot. `check` found nothing wrong, and `restore` gave `:empty`, though the marker and a `trimmed-…` file were still there. README.md's example then served from zeros, and stored that as snapshots 1 and 2, with no warning.
- **A trim can remove a running table's base.** In TICKET.md's archive, restore snapshot 1 and trim to 2. That table's snapshots of changes then all fail until it takes a full one. They say "snapshot 1 is missing", as they would for damage.
- **A trim that removes nothing can still fail a backup.** With ten million records in six snapshots, another program called `trim(2)` with 0.3 s between calls. It removed nothing, and five of the six snapshots taken meanwhile failed on the folder's lock. README.md's example ends on such a failure, without storing that run's commits.
- **A snapshot that's deleted by hand isn't always reported.** In TICKET.md's archive, delete 2 and trim to 2, and the check stops mentioning it. Or delete 2 and 3, and it reports only 3.

## 2027-01-08, at f48a61c
The code is as it was for the review above, so I looked elsewhere, and didn't retry its bugs. I used callers of my own, with real threads and a real disk, but no power cuts. These all gave right answers:
- 100 random layouts, each with a replica and with an archive. They had 0 to 200,000 records of 1 to 140,000 bytes, 1 to 4,096 stripes, and spare space and batches from none to huge. Three writers moved credit, in transactions from no records to all of them, and two copiers competed. CPU limits kept stopping all five, and the copiers met panics and deadlines too. A million images and 16,000 restores added up, and each table's last snapshot of changes left its backup equal to it.
- Writers and copiers under memory limits of 16 KiB to 1 MiB, and a writer that hands values over after its deadline. No table was left unable to take snapshots.
- Ten million records with a slow sink, no spare space, one stripe, 65,536 stripes or 31 writers. Nobody starved: the slowest commit that I timed took 109 ms, with one stripe.
- Limits on file size and on open files, a folder that's replaced by an empty one during a snapshot, a partial file that's removed or replaced, a pipe in the lock's place, and a copy of an archive made of hard links.
- README.md's first example, in another project, after `stet add`.

### Bugs, worst first
The numbers go on from the review above.

**5. If an archive is moved by copying during a snapshot, `finish` succeeds and stores a broken one.**
- Input: reach TICKET.md's archive (1, 2, 3, 5, 6) by a link, `backups -> old`. Restore the newest, write 8 to record 0, and begin a full snapshot. Run `cp -a old new; ln -sfn new backups`, as you would to move to a larger disk. Then call `finish`.
- Right: either it fails with `:not_delivered` and 6 stays the newest, or 7 restores as 8, 6, 9, 7. NOTES.md's rules 7 and 12 say that a finished snapshot is whole and safe, and that any other is absent or whole.
- Seen: `finish` succeeded as number 7, and that snapshot's file in `new` had 0 bytes. `old` lists no 7. Then `restore()`, `trim(2)` and both of the table's next snapshots of changes failed with "snapshot 7 is cut short", and README.md's example wouldn't start. Snapshot 6 still restored by its number.
- It needs no pause. With ten million records, I brought an earlier copy up to date by `cp -au` while a snapshot ran, and swapped the folders by `mv`. In 4 of 4 runs, `finish` succeeded and the snapshot couldn't be restored.

**6. A snapshot that's swapped for one from a copy of the archive passes the check, and restores the other table.**
- Input: copy TICKET.md's archive, as for a test system. Restore the original, write 8 to record 0 and store a full snapshot (7), then write 9 there and store another (8). Restore the copy, write 99 to record 0, and store a full one (7). Delete the original's 7, and put the copy's 7 there under its own name. Leave the marker alone.
- Right: the check reports 7 as swapped or missing, and `restore(7)` fails. README.md says that swaps are found, and that a lost snapshot is reported while the next one is there. No file was forged, and this archive's 7 was 8, 6, 9, 7.
- Seen: the check reported 7 as missing until the other file arrived, and then found nothing wrong. `restore(7)` gave 99, 6, 9, 7. `trim(2)` kept it, and removed 1, 2, 3, 5 and 6.
- If all three new snapshots are of changes, the check says that 8 can't be restored because "snapshot 7 has been swapped for another". Yet it doesn't report 7, and `restore(7)` still gives 99, 6, 9, 7.

**7. A program's second table can take twice the memory of its records.**
- Input: make a table of 64-byte records, fill it, take a full snapshot into a sink that keeps nothing, and leave its block. Then do the same again, in the same process.
- Right: the second takes what the first did. README.md says that a table takes two bits for each record, the spare space and one batch beyond its records, and SPEC.md that extra memory must stay small.
- Seen: the peaks below. A third table took no more than the second.

| Records | Stripes | The records' size | First table | Second table |
|-:|-:|-:|-:|-:|
| 4,200,000 | 128 | 256 MiB | 261 MiB | 523 MiB |
| 10,000,000 | 128 | 610 MiB | 616 MiB | 781 MiB |
| 10,000,000 | 256 | 610 MiB | 618 MiB | 1,046 MiB |
| 10,000,000 | 1,024 | 610 MiB | 624 MiB | 624 MiB |

### Known gaps, for the owner to decide
README.md or NOTES.md allows the first four. Neither mentions the last.
- **One panic in a transaction ends the process, even inside `tasks.isolated`.** Taking 1 from a `u64` balance of 0 did it, with exit code 101. So one bad request loses every commit since the last snapshot.
- **Snapshots of changes go on finishing when none of them can be restored.** In TICKET.md's archive, restore 6, and then delete 5. Changes 7 and 8 both finished, and `restore()` failed with "snapshot 5 is missing".
- **A second program can end the serving table's backups to that archive.** While one table served, another was restored and stored one snapshot of changes, with no records. All of the first's snapshots were then refused, full ones too.
- **One stopped writer fails a whole backup.** With no spare space and a paused copier, a busy writer that reached its CPU limit failed the snapshot in 43 to 80 of 100 tries.
- **A trim holds up the writers on its own thread.** While it removed one snapshot of 687 MiB, a task that commits every millisecond waited 134 to 149 ms, in three runs. During a snapshot or a check, it waited under 4 ms.
