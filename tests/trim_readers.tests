// A program that reads an archive is paused at each of its file operations, while another trims.

import io
import sim
import snaptable { Sink, Table }
import server/scenarios { run_command }
import snaptable/archive { Archive }
import ./archive_helpers {
  listed_numbers, max_operations, names_ending, restored, store, three_chain_archive,
}

fn take_step(archive: Archive, step: Str) {
  match step {
    "make" => _ = three_chain_archive()
    "lose-marker" => io.remove("backups/{names_ending(".archive")[0]}")
    "trim-to-3" => expect archive.trim(3) == [1, 2]
    "store" => with Sink = archive, Table = archive.restore() { _ = store(:full) }
    "trim-to-1" => expect archive.trim(1) == [3, 5, 6]
    "list" => expect listed_numbers(archive) != []
    "check" => expect archive.check() == []
    "restore-2" => expect (restored(archive, 2) catch :not_stored(2) { return }) == [1, 2, 9, 4]
    "restore" => expect restored(archive) == [5, 6, 9, 7]
    else => panic("there's no step {step}")
  }
}

fn program() -> u8 {
  for step in Env.args() {
    take_step(Archive.new("backups"), "{step}") catch e { panic("{e}") }
  }

  0
}

fn run(steps: Str) { expect run_command(steps).exit_code == 0 }

test "a snapshot that's trimmed while it's being read isn't damage" with scenarios {
  scenarios.run(program, autostart: false, () => {
    run(each("make", "make lose-marker"))
    reader = each("list", "check", "restore-2", "restore")
    trimmer = each("trim-to-3", "trim-to-3 store trim-to-1")
    operation = each(1..=max_operations)
    (_, trimmed) = sim.pause_at_file_operation(operation, 20s, () => run(reader), _ => run(trimmer))
    if operation == max_operations { expect trimmed is none }
  })
}
