# Reviews

## 2027-01-08, at 5c1e9b0
I read all of the package, and tried the archive through a caller of my own, on a real disk (ext4). The replica was only read. These all gave right answers:
- 883 random histories of storing, going back, abandoning, damaging, deleting and trimming (3,175 trims), compared with a plain model. Their records had 1 byte to just over 128 KiB, in 1 to 512 stripes.
- 500 kills at random moments of storing and trimming, each followed by a check, a restore and another trim.
- The largest and smallest counts and numbers, a table with no records, a folder reached by a link, an archive inside another, and README.md's example run twice at once.
- Other files with odd or similar names, a pipe or a link in a snapshot's place, a lost marker, and a trimmed snapshot that's put back.

### Bugs, worst first
Tables have 4 records of one byte, unless it says otherwise.

**1. While another program stores and trims, a restore of the newest can silently give an older snapshot.**
- Input: store 1,999 full snapshots of 1, 0, 0, 0, and then number 2,000, of 2, 0, 0, 0. Eight programs each call `archive.restore()` 40 times. Meanwhile a ninth restores the newest, stores a full snapshot (2,001) and calls `trim(1)`.
- Right: every restore gives 2, 0, 0, 0. Snapshot 2,000 had finished before any reader began. README.md says that restoring works during a trim, and NOTES.md that it starts again with the one that's newest then.
- Seen: in 3 of 150 rounds, one restore succeeded with snapshot 1,999, as 1, 0, 0, 0. No program was paused, and the folder had no other files.

**2. While another program stores and trims, a reader can be told that the archive is empty.**
- Input: a folder has one snapshot and 500 files of my own. One program stores a full snapshot and calls `trim(1)`, over and over. For 20 s, four others keep calling `restore()`, one `list()` and one `check()`.
- Right: each restore gives a table, and each list has a snapshot, since the archive holds one at every moment.
- Seen: 4 of 138,000 restores failed with `:empty`, and one list was empty. With 2,000 other files, 20 of 37,500 restores failed so. With no other files it took a pause: of 300 times that I stopped a reader (SIGSTOP) for one store and trim, 6 gave `:empty`.
- README.md's example takes `:empty` as its cue to start from zeros. Paused for 0.3 s as it listed a folder with 1,200 other files, it did that in 5 of 25 runs. It served from a table of zeros, and then failed when its snapshot was refused. The backups were unharmed.

**3. Once the marker is lost, one unreadable snapshot blocks all the others.**
- Input: take TICKET.md's archive (1, 2, 3, 5, 6). Move snapshot 2's file elsewhere, leave a symbolic link in its place, and delete the `.archive` marker.
- Right: 2 is listed as damaged, the newest restores as 5, 6, 9, 7, and `trim(3)` removes 1 and 2, as they all do with the marker. NOTES.md says that an archive without its marker goes by the id in its snapshots, and 3, 5 and 6 don't need 2.
- Seen: `list`, `check`, `restore` and `trim` all fail with a disk error, "it's a symbolic link, which isn't followed".

**4. A trim of a very long archive takes over 64 MiB.**
- Input: 600,000 snapshots, which is one a minute for 14 months, with a full one each day. A script wrote their files, modeled on real ones. Call `trim(590_000)`.
- Right: at most 64 MiB, as TICKET.md says.
- Seen: it removed 8,640, and the process peaked at 67.5 MiB. With 525,600 snapshots, the highest peak was 62.5 MiB.

### Known gaps, for the owner to decide
README.md or NOTES.md allows each of these, but it could hurt a user.
- **After `trim(1)`, losing one file makes the archive look new.** I deleted the only snapshot. `check` found nothing wrong, and `restore` gave `:empty`, though the marker and a `trimmed-…` file were still there. README.md's example then served from zeros, and stored that as snapshots 1 and 2, with no warning.
- **A trim can remove a running table's base.** In TICKET.md's archive, restore snapshot 1 and trim to 2. That table's snapshots of changes then all fail until it takes a full one. They say "snapshot 1 is missing", as they would for damage.
- **A trim that removes nothing can still fail a backup.** With ten million records in six snapshots, another program called `trim(2)` with 0.3 s between calls. It removed nothing, and five of the six snapshots taken meanwhile failed on the folder's lock. README.md's example ends on such a failure, without storing that run's commits.
- **A snapshot that's deleted by hand isn't always reported.** In TICKET.md's archive, delete 2 and trim to 2, and the check stops mentioning it. Or delete 2 and 3, and it reports only 3.
