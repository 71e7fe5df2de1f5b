# snaptable
A striped table of fixed-size records, which gives an exact point-in-time copy while threads keep committing changes to several records at once.

Add it with `stet add DIR you/snaptable`, and write `trusted` at the end of its line in your package.stet. Stet asks that of any package that uses `atomic`, as transactions here do. It reaches no network or settings, and no files outside a folder that you give an `Archive`.

```stet
import cores
import you/snaptable { Draft, Layout, Sink, Snapshot, Table, Writer }
import you/snaptable/replica { Backup, Replica }

// A transaction is a named function. This one adds to both of its records.
fn add_to_both(edit draft: Draft, amount: u64) {
  for index in 0..2 {
    edit record = draft.record(index)
    record.store_le64(0, record.load_le64(0) + amount)
  }
}

fn main() {
  layout = Layout { records: 1_000, record_size: 64 }
  with Sink, Backup = Replica.new(layout), Table = layout {
    cores.each(4, core => {
      if core == 0 {
        _ = Snapshot.begin(:full).finish()
        _ = Snapshot.begin(:changes).finish()
      } else {
        var writer = Writer.new()
        for _ in 0..100_000 { writer.commit([7, 900], add_to_both(_, 5)) }
      }
    })

    image = Backup.latest()
    Console.print("{image.record(7) == image.record(900)}")  // Always true.
  }
}
```

demo/main.stet backs up a phone carrier's million subscribers. Build it with `stet build demo/main.stet -o tmp/demo`.

| Call | What it does |
|-|-|
| `with Table = Layout { records, record_size }` | Makes a table of zeros for the block. `spare_bytes` (4 MiB) limits saved values, `batch_bytes` (16 KiB) is what the copier reads under one lock, and `stripes` (128) is a power of two. |
| `Writer.new()` | Makes one thread's way into the nearest table. In any other table, it panics. |
| `writer.commit(ids, change(_, …))` | Runs `change` on a draft of those records as one transaction, and returns its result. `draft.roll_back()` has it change nothing. It runs with locks held, so **a panic in it ends the process.** |
| `writer.read(ids)`, `writer.write(ids, bytes)` | Read or replace records, as one transaction. |
| `Snapshot.begin(kind)` | Draws the dividing line. `:full` has every record, and `:changes` has those that changed since the last finished snapshot. |
| `snapshot.copy_some()` | Copies one batch, for a copier that sets its own pace. It returns false once the sink has everything. |
| `snapshot.finish()` | Copies the rest, and returns a summary. |
| `snapshot.abandon()` | Gives up, as dropping it does. |

## Backups on disk
An `Archive` is a sink that keeps snapshots in a folder, and can start a table from any of them. This is demo/restart/main.stet, which restores, serves, backs up and trims:

```stet
import cores
import io
import snaptable { Draft, Layout, Sink, Snapshot, Table, Writer }
import snaptable/archive { Archive }

fn add_one(edit draft: Draft) {
  draft.record(0).store_le64(0, draft.record(0).load_le64(0) + 1)
}

fn serve(archive: Archive) {
  cores.each(4, core => {
    if core == 0 {
      _ = Snapshot.begin(:full).finish()
    } else {
      var writer = Writer.new()
      for _ in 0..100_000 { writer.commit([7], add_one(_)) }
    }
  })

  number = Snapshot.begin(:changes).finish().header.number
  var reader = Writer.new()
  Console.print("Snapshot {number} has a count of {reader.read([7]).load_le64(0)}.")

  // This keeps two runs' snapshots.
  for removed in archive.trim(4) { Console.print("Trimmed snapshot {removed}.") }
}

fn main() {
  io.make_folders("backups")
  archive = Archive.new("backups")

  // Only an empty archive starts from zeros. Any other failure ends the program.
  restored = archive.restore() catch :empty {
    with Sink = archive, Table = Layout { records: 1_000, record_size: 64 } { serve(archive) }
    return
  }

  with Sink = archive, Table = take restored { serve(archive) }
}
```

| Call | What it does |
|-|-|
| `Archive.new(folder)` | Names a folder, which has to exist. |
| `with Sink = archive` | Stores each snapshot that finishes. `finish` only succeeds once all of the snapshot is in the folder, and would survive a power cut. A disk error or a refusal is `:not_delivered`, and fails no commit. |
| `archive.list()` | Gives each snapshot, oldest first, as `:stored` with its `number`, `kind`, `base`, count of `records` and the table's `layout`, or else as `:damaged`. It reads no records. |
| `archive.check()` | Reads everything, and returns the snapshots that can't be restored, each with its `cause`. It fails with `:lost` if a trimmed archive has no snapshots left. |
| `archive.restore(number, stripes, spare_bytes, batch_bytes)` | Returns a table for one `with`. All of the arguments are optional, and the default is the newest snapshot in its own layout. It fails with `:empty` or `:not_stored(number)` if there's no such snapshot, and with `:damaged(damage)`, which names the one at fault, if that or one that it needs is missing, cut short, altered or swapped. If a trimmed archive has none left, asking for the newest fails with `:lost`. |
| `archive.trim(count)` | Keeps the newest `count` listed snapshots, **and any older ones that they need.** It removes the rest, damaged or not, and returns their numbers, oldest first. It fails with `BadCount` if `count` is below 1, and with `:damaged(damage)` if one that it would keep can't be restored, or with `:lost` as the check does. It has then removed nothing. |

A restored table's base is the snapshot that it came from, and its numbers go on from the archive's highest. So going back to an older snapshot loses none of the later ones. An archive that holds snapshots takes more only from the table that stored its newest, or from one restored from it since then. It also refuses changes whose base it lacks. Listing, checking and restoring only read, and work while another program is storing or trimming. However long it's paused, a restore of the newest gives the snapshot that was newest when it began, or a later one. A list has such a snapshot too, and a check covers one. For that, the program that trims needs this version of the package as well.

A trimmed snapshot is as if it had never been stored. Trimming needs no table, and works while another program is serving and storing. It holds the folder's lock while it reads all that it keeps, so a snapshot that finishes meanwhile fails with `:not_delivered`. A trim that finds the folder locked fails with a `:disk` error of `:busy`. After any disk error or a crash, trim again to finish the job.

Each snapshot is one file, with 8 bytes for each record beyond its value. file_names.stet lists the folder's files. These are the limits:
- **If the newest snapshot is removed whole, it looks as if it was never taken,** and the one before it is restored by default. An older one is reported as missing while the next one, or changes that are based on it, are still there.
- **An archive that was never trimmed looks empty once it has lost all of its snapshots.** So does one whose trims never removed any.
- **A snapshot from a copy of the archive only counts as swapped if the next one shows that it came after a different one of that number.** So a swap of the newest may go unnoticed, as may all but the last of several in a row. The later snapshot is always the one believed, so a copy's can have your own reported as swapped. Yours restores again once the copy's is removed.
- Storing doesn't read a snapshot back. If another program alters its bytes meanwhile, only a check, a restore or a trim finds that.
- Damage is found by 64-bit checksums and random ids. They catch accidents, but not someone who forges a file, or swaps the `.archive` marker along with it.
- Storing changes checks their base's label and size, and reads no further back. So run `check` now and then, and take a full snapshot if it finds damage.
- Changes need every base back to a full snapshot. So take a full one now and then, or a trim will have nothing that it can remove.

**To move an archive safely:**
1. Let any running snapshot or trim end, and start no more. Tables can go on serving.
2. Copy the folder with all that's in it, as by `cp -a old new && sync`.
3. Have the archive's path lead to the copy, by changing a link or renaming the folders.
4. Run `check`, and see that `list` ends with your newest snapshot, before you go on or remove the old folder.

If the path is switched to a copy before you call `finish`, that snapshot fails with `:not_delivered`, and the next has its changes. One that finishes between the copy and the switch is only in the old folder.

**To start afresh,** as after `:lost`, use a new folder, or stop the programs that use this one and delete every file in it. To keep the data instead, have a table that's still serving store a full snapshot there.

## Which sink gets a snapshot
**A table's snapshots all go to the `Sink` that was provided before it,** as in `with Sink = …, Table = layout`. That's the nearest one when the table is made, and it gets every call, from the copier and from the writers. A `with Sink` inside the table's block gets none of them, and `stet check` warns of it as `unused-provider`.

`Replica` keeps snapshots in memory, and `Archive` on disk. For anything else, give a `locked type` the port's `start`, `put` and `finish`. Writers call `put` too, so keep it quick. `start` and `finish` answer `:done` or `:refused(reason)`. They may wait, as for a sync, if the sink is a plain type that keeps its state in a locked port. If it may outlive its table, as a file does, have it refuse changes whose `header.table` isn't the one that it holds, or whose `header.layout` doesn't fit it, as `Replica` does.

**To send each backup to a different place, have that one sink choose the place in `start`.** Don't switch any earlier, since an abandoned snapshot's records can arrive until then. This one writes a file for each, and test/files.stet has it in full:

```stet
locked type Files { folder: Path, file: io.File? = none }

Files is Sink {
  fn start(edit self, header: Header) -> Sink.start {
    @file = io.create_new("{@folder}/{header.table}-{header.number}", none) catch e {
      return :refused("{e}")
    }

    :done
  }

  // `put` adds to @file, and `finish` closes it.
}
```

**Two tables under one sink both call it,** as does a table that's made in another's block with no sink of its own. If their snapshots overlap, the sink gets all of both, mixed. So give each its own, or have `finish` refuse unless it has the header that was last started and just `summary.records` records, as `Replica`, `Archive` and test/files.stet do.

## How it works
Each stripe goes from *rest* to *prepare*, one at a time. The line is then drawn by a single write, and each stripe moves on to *capture*. Only a transaction that meets a stripe in *prepare* has to ask which side of the line it's on. Nothing stops all the writers at once.

In *capture*, the first writer to change a record that the copier still needs saves the old value in the stripe's spare space. If that's full, the writer gives the value to the sink itself, after it has unlocked. Beyond the records, the table takes two bits for each, the spare space, and one batch.

In a large table, most of a commit's time goes in waiting for memory. So writers and the copier prefetch their records before they lock a stripe, and a large stripe is padded so that most of it is in huge pages, unless it was restored. The prefetching uses `parallel.Settling`, which Stet marks as experimental.

Padding takes no memory only while it's fresh. So making or restoring a large table first has the runtime give freed lists back to the system, which takes 20 to 50 ms for ten million records. A later table then peaks within 16 MiB of an earlier one like it, as slow/later_tables.sh measures in 40 layouts. These are the limits:
- That relies on how this version of Stet's runtime treats freed lists. test/later_tables.stet fails if it changes.
- The runtime may keep the memory of stripes under 2 MiB, and not use it for larger ones. Ten million records in 128 stripes peaked at 870 MiB after a table in 1,024, where alone they take 616.
- A restored table can take more than a new one, even as a program's first. With ten million records in 64 stripes, it took 649 MiB to a new one's 615.

## Speed
bench/carrier/main.stet fills ten million records of 64 bytes. Three threads then run 30 million transactions, while a fourth takes a snapshot for each million. These are the medians of seven runs on a virtual machine with four cores, whose speed drifts by up to two times:

| | A sink that checksums | `Replica` |
|-|-:|-:|
| The whole run | 5.5 s | 5.3 s |
| A full snapshot | 150 ms | 300 ms |
| A snapshot of about 800,000 changes | 28 ms | 57 ms |
| A commit's median | 0.4 µs | 0.4 µs |
| 99% of commits | 2 µs | 2 µs |
| 99.9% | 7 µs | 6 µs |
| 99.999% | 41 µs | 52 µs |
| The process's peak | 644 MiB | 1,372 MiB |

The records are 610 MiB of that. A replica has as much again, and sets aside the records that a running snapshot will change.

bench/main.stet has three writers change two random records at a time, in a table of the same size. They make 7 to 8 million commits a second with no snapshot, about 6 million while snapshots run back to back, and 3 to 5 million when the copier has stalled.

slow/archive.sh stores a full snapshot and five of changes from such a table, while three threads move credit as fast as they can. New processes then check the archive, restore each snapshot, store six more and trim. These are the medians of three runs, with the files still in the system's cache. In another run, storing took about six times as long.

| | Time | The process's peak |
|-|-:|-:|
| Storing a full snapshot (687 MiB) | 0.56 s | 618 MiB |
| Storing about three million changes | 0.24 s | 618 MiB |
| Checking all six (1.9 GiB) | 0.28 s | 14 MiB |
| Restoring the full one | 0.56 s | 621 MiB |
| Restoring the sixth | 0.82 s | 621 MiB |
| Trimming twelve (4.7 GiB) to six | 0.79 s | 3 MiB |

A trim's memory only grows with the count of files. With 100,000 snapshots, it peaked at 14 MiB.

## What's proved, and what's tested
The proofs are about calls that return. They leave out what a sink does inside its own methods.

**Each stripe** (stripe.stet)
- Every value that it gives the copier, or gives a writer to hand over, is the one that the record had when the stripe crossed the line. It gives out only the records that it owes, none of them twice, and doesn't tell the copier that it's done while it still owes one.
- A write keeps the old value exactly when it changes a record that the copier still needs, so that's saved at most once. Saved values stay within the stripe's share of the spare space.
- It gives a transaction only the record that has the id asked for, and none if the transaction has another table's id.
- A write stores its value, whatever a snapshot is doing. No step of a snapshot, abandoning it included, changes a live record.

**Each transaction,** of one record or many (writer.stet, transaction.stet)
- It fails just when an id is out of range or repeated, and has then done nothing. Otherwise its function runs once, on what the stripes gave it. Every record is then written as that function left it, or none if it rolled back.
- It asks for each record by the table id that its writer was made with, and runs its function only once it has them all.
- If it meets a stripe that's preparing, it takes a side of the line for all of its stripes before it writes to any.
- It gives the sink just the old values that its stripes had no room for. It counts them as settled once, after the sink has taken them or their loss has been reported.

**The copier** (snapshot.stet)
- It starts the sink after earlier handovers have ended, draws the line once every stripe is preparing, and passes each batch on as it was collected.
- It tells the sink to finish only after every stripe is drained, as many values are settled as the stripes counted, and no loss has been reported. The snapshot becomes the base just when the sink accepts that.

**The way to the sink** (snaptable.stet)
- Each call for the sink is passed to the table's own, once and unchanged, and succeeds just when that does. The compiler checks that writers and the copier can reach no other.

**All of them together** (proved.stet). This is proved of the real stripes and gate, with any number of threads taking those steps in any order, and any snapshots abandoned. It holds for a new table and for a restored one, whose first changes are those since it was restored:
- A transaction is wholly in a snapshot or wholly out, and one that's in has read nothing from one that's out. It's in if it commits before the line is drawn, and out if it begins afterward.
- When a snapshot finishes, each record that it should have has reached the sink once, and no other has. None was lost, and none is still on its way. A snapshot of changes should have just the records that changed between the last finished snapshot's line and its own.

That proof has its own short copy of how a table is set up, and of the writers' and the copier's steps, written to match the real code. **That they match isn't proved.** A test compares its transaction with both real ones on up to three stripes, in every phase. Another takes its copier and the real one through the same random steps, a whole call at a time.

**The replica** (replica.stet)
- Its image changes only when a snapshot finishes. Each record that the snapshot brought then has that value, provided that it came once, and every other record is as it was. Nothing is left of an abandoned snapshot.
- It refuses any snapshot whose header gives another count or size of records, and any batch that doesn't fit.
- It refuses changes if its image is older than their base, or is another table's.
- It finishes only the snapshot that it last started, and only if that brought the right count of records.

**The archive** (storing.stet, trimming.stet, catalog.stet, archive.stet)
- It reports a snapshot as finished just when a durable rename has stored it, and it syncs the file and the folder before that rename. It only renames a file that has passed its test of being the one that it wrote.
- It decides whether to take a snapshot by what it finds in the folder after it has taken the lock. If it finds any snapshots, it refuses a table that stored none of them and wasn't restored. It refuses changes unless their base is the table of zeros, or it has found that base in the folder. It doesn't read the base's records.
- A restore gives a table only after it has read the snapshot that it picked, and each one that this needs, oldest first and with no fault found. They all carry this archive's id. If it meets damage, it picks again only if it finds that a snapshot has left the folder meanwhile.
- A trim lists the snapshots after it has taken the lock. It keeps the last `count` on that list, and any that those need. If it succeeds, it has removed the rest of the list.
- A trim removes nothing until it has read each snapshot that it keeps with no fault found, replaced the file by which readers notice it, and synced the folder.
- The compiler checks that listing, checking and restoring only read files, and that trimming can't reach a table.

Most of these rules start from the archive's list of its folder. **That the list is complete and oldest first isn't proved.**

**Only tested**
- That a restore picks the snapshot that you asked for, or else the newest. That the table's base is then that snapshot, and that its numbers go on from the archive's highest.
- That no reader misses the newest snapshot while another program stores and trims. slow/readers.py also tries that on a real disk.
- That storing tells its own file from a copy, and notices if that's cut short.
- That a lost archive is told from an empty one, and a copy's snapshot from the archive's own.
- That storing and trimming keep the folder locked until they're done.
- That a restored table has the bytes that were stored, that damage is found and named, and what `list` and `check` report. The tests change each byte of a small snapshot, and cut it at each byte.
- That an archive survives a kill, a power cut or a failing disk at each step, and that programs which share it never mix their snapshots. Those tests use a simulated disk.
- That an archive tells its snapshots' files from each other and from yours.
- Which numbers a trim returns, and that it stays within 64 MiB. With 600,000 snapshots, it doesn't (REVIEWS.md, bug 4).
- That a trim leaves a sound archive wherever it's stopped, and that a trimmed snapshot is told from a lost one, even by a program that's reading meanwhile.
- Which restored tables an archive takes more from, and that leftovers are removed.
- That a transaction holds its locks from its first read to its last write, so that nobody sees it half done. No claim can cover an `atomic` block, and proved.stet takes this for granted.
- That a writer or a copier that's stopped partway fails or abandons its snapshot, and that a snapshot ever finishes.
- That writers and stripes agree on their table's id, when several threads make its first writers. Ids are random, so two tables share one about once in 2^63.
- How `read` and `write` copy bytes out of and into a draft, how `Table` lines its stripes up and passes calls to them, and the counts in a `Summary`.

The tests compare the package with a plain version, race threads in simulation, and check every byte of thousands of snapshots against real threads. Speed and total memory are only measured.

Indexes, sizes, the order of a stripe's phases, that a snapshot stays in its own table, and that a transaction only touches stripes that it has locked are checked at run time, and panic if they're wrong.
