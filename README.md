# snaptable
This package is for a program that keeps many fixed-size records in memory, and has to back them up without pausing its updates. Threads commit transactions on several records at once, while another takes a *snapshot*. A snapshot has every transaction from before its *dividing line*, and no part of any after it.

A *full* snapshot has every record. A snapshot of *changes* has only those that changed since its *base*, which is the last snapshot that finished. Snapshots go to a *sink*: an `Archive` keeps them in a folder, and a `Replica` keeps a copy of the table in memory.

## Restore, serve, back up and trim
1. Make a project with `stet new DIR tool empty`, or use one that you have.
2. In it, run `stet add PATH you/snaptable`, where PATH is this package's folder.
3. In its package.stet, write `trusted` at the end of the package's line. Stet asks that of any package that uses `atomic`. This one reaches no network or settings, and no files outside an archive's folder.
4. In the same file, add the line `may edit backups`, indented under `limits src/main.stet`.
5. Put this in src/main.stet, and run `stet run`.

```stet
import cores
import io
import you/snaptable { Draft, Layout, Sink, Snapshot, Table, Writer }
import you/snaptable/archive { Archive }

fn add_one(edit draft: Draft) {
  draft.record(0).store_le64(0, draft.record(0).load_le64(0) + 1)
}

fn serve(archive: Archive) {
  cores.each(4, core => {
    if core == 0 {
      _ = Snapshot.begin(:full).finish()
    } else {
      var writer = Writer.new()
      for _ in 0..100_000 { writer.commit([7], add_one(_)) }
    }
  })

  number = Snapshot.begin(:changes).finish().header.number
  var reader = Writer.new()
  Console.print("Snapshot {number} has a count of {reader.read([7]).load_le64(0)}.")

  // This keeps two runs' snapshots.
  for removed in archive.trim(4) { Console.print("Trimmed snapshot {removed}.") }
}

fn main() {
  io.make_folders("backups")
  archive = Archive.new("backups")

  // Only an empty archive starts from zeros. Any other failure ends the program.
  restored = archive.restore() catch :empty {
    with Sink = archive, Table = Layout { records: 1_000, record_size: 64 } { serve(archive) }
    return
  }

  with Sink = archive, Table = take restored { serve(archive) }
}
```

Each run goes on from the last one's backup. The third prints:

```text
Snapshot 6 has a count of 900000.
Trimmed snapshot 1.
Trimmed snapshot 2.
```

To try it without a project, run `stet run demo/restart/main.stet` here. demo/main.stet backs up a phone carrier's million subscribers to a `Replica`.

## The calls
| Call | What it does |
|-|-|
| `with Sink = …, Table = Layout { records, record_size }` | Makes a table of zeros for the block. |
| `Writer.new()` | Makes one thread's way into the nearest table. |
| `writer.commit(ids, change(_, …))` | Runs the named function `change` on a draft of those records as one transaction, and returns its result. `draft.roll_back()` has it change nothing. |
| `writer.read(ids)`, `writer.write(ids, bytes)` | Read or replace records, as one transaction. |
| `Snapshot.begin(kind)` | Draws the dividing line. The kind is `:full` or `:changes`. |
| `snapshot.copy_some()` | Copies one batch, so that you can set the pace. It returns false once the sink has everything. |
| `snapshot.finish()` | Copies the rest, and returns a summary. It fails with `:not_delivered` if the sink fails or refuses. |
| `snapshot.abandon()` | Gives up, as dropping the snapshot does. |
| `Archive.new(folder)` | Names a folder, which has to exist. Each snapshot is one file there, with 8 bytes for each record beyond its value. |
| `archive.list()` | Describes each snapshot, oldest first, as `:stored` or `:damaged`. It reads no records. |
| `archive.check()` | Reads everything, and returns the snapshots that can't be restored, each with its `cause`. |
| `archive.restore(number, stripes, spare_bytes, batch_bytes)` | Returns a table. The arguments are optional, and the default is the newest snapshot in its own layout. |
| `archive.trim(count)` | Keeps the newest `count` listed snapshots, **and any older ones that they need.** It removes the rest, damaged or not, and returns their numbers, oldest first. |

A restored table's base is the snapshot that it came from, and its numbers go on from the archive's highest. So going back to an older snapshot loses none of the later ones. Other programs can list, check, restore and trim an archive while one is storing to it.

### When an archive's call fails
| Failure | What it means |
|-|-|
| `:empty`, `:not_stored(number)` | There's no such snapshot to restore. |
| `:damaged(damage)` | The snapshot that it names is missing, cut short, altered, swapped or unreadable, and the call needs it. A trim has then removed nothing. |
| `:lost` | A trimmed archive has no snapshots left. Checking, trimming and restoring the newest all report that. |
| `:mixed` | The folder has the files of several archives. |
| `:disk(error)` | The folder couldn't be read or changed. A trim that finds it locked gives `:busy`. After a disk error or a crash, trim again to finish the job. |
| `BadCount` | A trim's count was below 1. |

To start afresh after `:lost`, use a new folder, or stop the programs that use this one and delete every file in it. To keep the data instead, have a table that's still serving store a full snapshot there.

### Moving an archive
1. Let any running snapshot or trim end, and start no more. Tables can go on serving.
2. Copy the whole folder, as by `cp -a old new && sync`.
3. Have the archive's path lead to the copy, by changing a link or renaming the folders.
4. Run `check`, and see that `list` ends with your newest snapshot, before you go on or remove the old folder.

### Writing your own sink
Give a `locked type` the `start`, `put` and `finish` of the port `Sink`, which snapshot.stet describes. test/files.stet has a whole one. To send each backup to a different place, choose the place in `start`, since an abandoned snapshot's records can arrive until then. If `start` or `finish` has to wait, make the sink a plain type that keeps its state in a locked port. If it may outlive its table, have it refuse changes whose `header.table` or `header.layout` doesn't fit what it holds.

## How it works, and how fast
The table is split into `stripes` (128 by default, and always a power of two), each with a lock. The *copier*, which is the thread that takes the snapshot, tells each stripe in turn to prepare, and then draws the line by a single write. It copies `batch_bytes` (16 KiB) under each lock, so nothing stops all the writers at once. The first writer to change a record that the copier still needs saves the old value in the table's `spare_bytes` (4 MiB). If there's no room, it *hands the value over* to the sink itself.

Beyond the records, a table takes two bits for each, the spare space, and one batch. These medians are for ten million records of 64 bytes (610 MiB) and three busy writers, on a virtual machine with four cores whose speed drifts by up to two times:

| | A sink that checksums | `Replica` | `Archive` |
|-|-:|-:|-:|
| A full snapshot | 150 ms | 300 ms | 560 ms |
| A snapshot of changes | 28 ms for 800,000 | 57 ms for 800,000 | 240 ms for 3 million |
| A commit's median | 0.4 µs | 0.4 µs | |
| 99.999% of commits | 41 µs | 52 µs | |
| The process's peak | 644 MiB | 1,372 MiB | 618 MiB |

With the files in the system's cache, checking six such snapshots took 0.3 s, and restoring the sixth or trimming twelve to six took 0.8 s. In one run, storing took about six times as long. bench/carrier/main.stet and slow/archive.sh measure all of these.

## Limits
**Tables and sinks**
- **A panic in a transaction's function ends the process,** since it runs with locks held.
- A transaction whose records are in more than 128 stripes locks the whole table.
- Code sees one table at a time. A `Writer` or a `Snapshot` panics in any table but its own. Tables are told apart by random ids, which match about once in 2^63.
- A restored table lasts for one `with`.
- A table's snapshots all go to the sink that was provided before it. A `with Sink` inside the table's block gets none, and `stet check` warns of that.
- If two tables under one sink take snapshots at once, it gets both, mixed. `Replica` and `Archive` notice, and may fail either or both. Give each table its own sink, or have `finish` refuse unless it has the header that was last started and just `summary.records` records.

**Storing and trimming**
- An archive that holds snapshots takes more only from the table that stored its newest, or from one restored from it since then.
- Changes need every base back to a full snapshot. So take a full one now and then, or a trim will have nothing that it can remove.
- A trim can remove the base of a table that was restored from an older snapshot. Its changes then fail until it takes a full one.
- A trim holds the folder's lock while it reads all that it keeps, so a snapshot that finishes meanwhile fails with `:not_delivered`.
- A trim holds up other tasks on its thread. One waited 466 ms while it removed a snapshot of ten million records.
- A reader can miss the newest snapshot if the program that trims has an older version of this package, which doesn't write `snaptable.trimmed`.
- If an archive's path is switched to a copy during a snapshot, that one fails with `:not_delivered`, and the next has its changes. One that finishes between the copy and the switch is only in the old folder.

**Finding damage**
- **If the newest snapshot is removed whole, it looks as if it was never taken,** and the one before it is restored by default. An older one is reported as missing only while the next one, or changes that are based on it, are still there.
- **An archive that was never trimmed looks empty once it has lost all of its snapshots.** So does one whose trims never removed any.
- A snapshot from a copy of the archive only counts as swapped if the next one shows that it came after a different one of that number. So a swap of the newest may go unnoticed, as may all but the last of several in a row. The later snapshot is always believed, so a copy's can have your own reported as swapped, until you remove the copy's.
- Storing doesn't read a snapshot back, and checks only the label and size of its base. So run `check` now and then, and take a full snapshot if it finds damage.
- Damage is found by 64-bit checksums and random ids. They catch accidents, but not someone who forges a file, or swaps the archive's *marker*, its `.archive` file, along with it.
- With the marker lost, a link, a folder or a pipe in one snapshot's place fails listing, checking, restoring and trimming. The error names the file.

**Memory**
- A task that commits or copies needs a memory limit of at least 16 KiB, if it has one. At a few KiB its cleanup is stopped too, and the table can then take no more snapshots.
- A trim's memory grows only with the count of files. A trim of 100,000 snapshots peaks at 14 MiB, and one of 600,000 at about 66 MiB.
- A program's later table peaks within 16 MiB of an earlier one like it, but that relies on how this version of Stet's runtime treats freed lists. It adds 20 to 50 ms to making or restoring ten million records.
- A table that's unlike an earlier one can take more, since the runtime may keep the memory of stripes under 2 MiB. Ten million records in 128 stripes peaked at 870 MiB after a table in 1,024, where alone they take 616.
- A restored table can take more than a new one, even as a program's first. With ten million records in 64 stripes, it took 649 MiB to a new one's 615. Its stripes also lack the padding that puts most of a new one's in huge pages.
- Records are prefetched by `parallel.Settling`, which Stet marks as experimental.

## What's proved, and what's only tested
The proofs are about calls that return, and leave out what your own sink does.

**These are proved of the table's code:**
- A transaction fails just when an id is out of range or repeated, and has then done nothing. Otherwise its function runs once, on the records that it named. They're then all written as it left them, or none is if it rolled back.
- A stripe gives no record to a writer that has another table's id.
- Each value that a stripe gives a snapshot is the one that the record had when that stripe crossed the line.
- An old value is kept at most once, and only if the copier still needs it. Saved values stay within the spare space.
- No step of a snapshot, abandoning it included, changes a live record.
- Only the table's own sink is called. It's told to finish only after every stripe has given all that it owes, every handover has ended, and no loss has been reported. The snapshot becomes the base just when the sink accepts that.

**These are proved of all threads together,** in any order, for new and restored tables:
- A transaction is wholly in a snapshot or wholly out, and one that's in has read nothing from one that's out. It's in if it commits before the line is drawn, and out if it begins afterward.
- When a snapshot finishes, each record that it should have has reached the sink once, and no other has. For a snapshot of changes, those are just the records that changed between its base's line and its own.

That proof, in proved.stet, uses the real stripes and gate, but has its own short copy of how a table is set up and of the writers' and the copier's steps. **That the copy matches the real code is only tested.**

**These are proved of a replica:**
- Its image changes only when a snapshot finishes. Each record that the snapshot brought once then has that value, and any that it didn't bring is as it was.
- It refuses a snapshot with another count or size of records. It refuses changes if its image is older than their base, or is another table's.
- It finishes only the snapshot that it last started, and only if that brought the right count of records.

**These are proved of an archive.** Most start from its list of its folder, and it's only tested that this is complete and oldest first.
- It reports a snapshot as finished just when a durable rename has stored it, and it syncs the file and the folder before that.
- It decides whether to take a snapshot after it has locked the folder. If it finds any snapshots, it refuses a table that stored none of them and wasn't restored. It refuses changes unless it has found their base, or that's the table of zeros.
- A restore gives a table only after it has read the snapshot that it picked, and each one that this needs, oldest first and with no fault found. They all carry this archive's id.
- A trim keeps the last `count` snapshots on the list, and any that those need. It removes nothing until it has read all of them with no fault found. If it succeeds, it has removed the rest.
- The compiler checks that listing, checking and restoring only read files, and that trimming can't reach a table.

**These are only tested:**
- A transaction holds its locks from its first read to its last write, so nobody sees it half done. proved.stet takes this for granted.
- A snapshot does finish, and one whose writer or copier is stopped partway fails or is abandoned.
- Calls reach the right stripe, writers and stripes agree on their table's id, `read` and `write` copy the right bytes, and a summary's counts are right.
- A restore picks the snapshot that you asked for, or else the newest, even while another program stores and trims. The table has the bytes that were stored, and the right base and numbers.
- Damage is found and named, and `list`, `check` and `trim` return the right snapshots. A lost archive is told from an empty one, a trimmed snapshot from a missing one, and an archive's files from a copy's and from yours.
- An archive survives a kill, a power cut or a failing disk at each step of storing and trimming. Those tests use a simulated disk.
- The folder stays locked while a snapshot finishes or a trim runs, programs that share it never mix their snapshots, only the right restored tables can add to it, and leftovers are removed.
- A trim of large snapshots stays within 64 MiB, and a later table within 16 MiB of an earlier one like it. Other figures for speed and memory are only measured.

Indexes, sizes, the order of a stripe's phases, that a snapshot stays in its own table, and that a transaction only touches stripes that it has locked are checked at run time, and panic if they're wrong.

## Running the tests
Run these from this folder. A change has to pass both, which takes a few minutes. A plain `stet test` is quicker.

```sh
stet prove --thorough
stet test --thorough --scripts
```

- **tests/** tests the package as a caller sees it, with simulated threads and disks, and compares it with plain models. The .tests files beside the modules test their insides.
- **test/** has the scripts that `--scripts` runs. They use real threads, real files and large tables, and one follows the steps at the top of this page.
- **slow/** has the scripts that take too long for that. Run `slow/archive.sh` (which needs 9 GB of disk), `slow/later_tables.sh` and `slow/readers.py` by hand.
