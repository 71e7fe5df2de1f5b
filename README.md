# snaptable
A striped table of fixed-size records, which gives an exact point-in-time copy while threads keep committing changes to several records at once.

Add it with `stet add DIR you/snaptable`, and write `trusted` at the end of its line in your package.stet. Stet asks that of any package that uses `atomic`, as transactions here do. It reaches no files, network or settings.

```stet
import cores
import you/snaptable { Draft, Layout, Sink, Snapshot, Table, Writer }
import you/snaptable/replica { Backup, Replica }

// A transaction is a named function. This one adds to both of its records.
fn add_to_both(edit draft: Draft, amount: u64) {
  for index in 0..2 {
    edit record = draft.record(index)
    record.store_le64(0, record.load_le64(0) + amount)
  }
}

fn main() {
  layout = Layout { records: 1_000, record_size: 64 }
  with Table = layout, Sink, Backup = Replica.new(layout) {
    cores.each(4, core => {
      if core == 0 {
        _ = Snapshot.begin(:full).finish()
        _ = Snapshot.begin(:changes).finish()
      } else {
        var writer = Writer.new()
        for _ in 0..100_000 { writer.commit([7, 900], add_to_both(_, 5)) }
      }
    })

    image = Backup.latest()
    Console.print("{image.record(7) == image.record(900)}")  // Always true.
  }
}
```

demo/main.stet backs up a phone carrier's million subscribers. Build it with `stet build demo/main.stet -o tmp/demo`.

| Call | What it does |
|-|-|
| `with Table = Layout { records, record_size }` | Makes a table of zeros for the block. `spare_bytes` (4 MiB) limits saved values, `batch_bytes` (16 KiB) is what the copier reads under one lock, and `stripes` (128) is a power of two. |
| `writer.commit(ids, change(_, …))` | Runs `change` on a draft of those records as one transaction, and returns its result. `draft.roll_back()` has it change nothing. It runs with locks held, so **a panic in it ends the process.** |
| `writer.read(ids)`, `writer.write(ids, bytes)` | Read or replace records, as one transaction. |
| `Snapshot.begin(kind)` | Draws the dividing line. `:full` has every record, and `:changes` has those that changed since the last finished snapshot. |
| `snapshot.copy_some()` | Copies one batch, for a copier that sets its own pace. It returns false once the sink has everything. |
| `snapshot.finish()` | Copies the rest, and returns a summary. |
| `snapshot.abandon()` | Gives up, as dropping it does. |

Snapshots go to the `Sink` that you provide beside the table. `Replica` keeps them in memory. To write them to a file, give a `locked type` the port's `start`, `put` and `finish`. Writers call `put` too, so keep it quick. Its methods can't wait, so sync the file between the last `copy_some` and `finish`.

## How it works
Each stripe goes from *rest* to *prepare*, one at a time. The line is then drawn by a single write, and each stripe moves on to *capture*. Only a transaction that meets a stripe in *prepare* has to ask which side of the line it's on. Nothing stops all the writers at once.

In *capture*, the first writer to change a record that the copier still needs saves the old value in the stripe's spare space. If that's full, the writer gives the value to the sink itself, after it has unlocked. Beyond the records, the table takes three bits for each, the spare space, and one batch.

## Speed
bench/main.stet has three writers change two random records at a time, among ten million of 64 bytes, with a sink that only counts. On a virtual machine with four cores, it gave roughly:

| The fourth core is taking | Commits a second | A commit's median | 99% | 99.9% |
|-|-:|-:|-:|-:|
| No snapshot | 4.1 to 4.4 million | 0.6 µs | 2 µs | 8 µs |
| Full snapshots, at 185 ms each | 3.0 million | 0.8 µs | 5 µs | 12 µs |
| Snapshots of changes, at 1 to 1.5 ms each | 3.0 to 3.4 million | 0.7 µs | 7 µs | 19 µs |
| One snapshot, and has stalled | 2.0 to 2.9 million | 1.2 µs | 4 µs | 15 µs |

The whole process peaked at 639 MiB, of which the records are 610.

## What's proved, and what's tested
These are proved of each stripe, for the calls that return:
- Every value that it gives the copier, or gives a writer to hand over, is the one that the record had when the stripe crossed the line. It doesn't tell the copier that it's done while one is still waiting.
- A write keeps the old value exactly when it changes a record that the copier still needs. That record isn't needed again until the stripe crosses another line, so it's saved at most once.
- Saved values stay within the stripe's share of the spare space.
- A write stores its value, whatever a snapshot is doing. No step of a snapshot, abandoning it included, changes a live record.
- A full snapshot needs every record. One of changes needs just those that changed since the stripe's last line, along with the earlier changes if that line's snapshot isn't its base.

All that involves more than one stripe is only tested. That includes **that all stripes cross the line between the same transactions,** that a transaction is all or nothing, that handed-over values reach the sink before it's told to finish, that a lost record fails the snapshot, which snapshot is the base, and the replica. The tests compare the package with a plain version, race threads in simulation, and check every byte of thousands of snapshots against real threads.

Ids are checked on every call, and a bad or repeated one fails with `BadId`. Indexes, sizes and the order of a stripe's phases are checked at run time, and panic if they're wrong.
