// Files that are harmed from outside.

import file_details
import io
import snaptable { Sink, Table }
import system { FakeDisk }
import snaptable/archive { Archive, Damage, Problem, Unrestorable }
import ./archive_helpers {
  copy_folder, copy_in, expect_sound, file_of, names_ending, one_chain_archive, restored, set,
  store, three_chain_archive,
}

with Fs, Disk, FileInfo, FileControl = FakeDisk.new()

// `overwrite` keeps the file's name, and `replace` brings the other archive's name too.
type Harm = change_byte | cut | remove | overwrite | replace

// Returns what the archive should say of it.
fn harm(number: Int, how: Harm) -> Problem {
  path = file_of(number)
  var contents = io.read(path)
  match how {
    :change_byte => {
      contents[each(0..contents.size)] ^= 1
      io.save(path, contents)
      :altered
    }
    :cut => {
      io.save(path, contents[..each(0..contents.size)])
      :cut_short
    }
    :remove => {
      io.remove(path)
      :missing
    }
    :overwrite | :replace => {
      _ = one_chain_archive("other", 8)
      io.remove(path)
      if how is :overwrite {
        io.rename(file_of(number, "other"), path)
      } else {
        copy_in(number, "other")
      }

      :swapped
    }
  }
}

fn expect_unrestorable(archive: Archive, numbers: [Int], cause: Damage) {
  expect archive.check() == numbers.map(number => Unrestorable { number, cause })
  for number in numbers { expect archive.restore(number) fails :damaged(cause) }
}

test "reading a sound archive finds nothing wrong, and changes nothing" {
  archive = one_chain_archive()
  before = Disk.changes_tried
  expect archive.check() == [] and archive.list().size == 3
  _ = archive.restore()
  expect Disk.changes_tried == before
}

test "damage to a base is named, and the table can go on from an earlier snapshot" {
  archive = one_chain_archive()
  cause = Damage { number: 3, problem: harm(3, each(Harm.all)) }
  expect archive.restore() fails :damaged(cause)
  expect_unrestorable(archive, [3, 4], cause)

  expect restored(archive, 1) == [1, 2, 3, 4]
  with Sink = archive, Table = archive.restore(1) { expect store(:full) == (5, :full, 1, 4) }
  expect restored(archive) == [1, 2, 3, 4]
}

test "damage to a full snapshot is named for all that need it, and spares the rest" {
  archive = one_chain_archive()
  with Sink = archive, Table = archive.restore() { _ = store(:full) }
  expect_unrestorable(archive, [1, 3, 4], Damage { number: 1, problem: harm(1, each(Harm.all)) })
  expect restored(archive) == [0, 2, 9, 4]
}

test "a damaged newest snapshot is never passed over, and keeps its number" {
  archive = one_chain_archive()
  cause = Damage { number: 4, problem: harm(4, each(:change_byte, :cut, :overwrite, :replace)) }
  expect archive.restore() fails :damaged(cause)
  expect_unrestorable(archive, [4], cause)
  with Sink = archive, Table = archive.restore(3) { expect store(:changes) == (5, :changes, 3, 0) }
  expect restored(archive) == [1, 2, 9, 4]
}

test "a removed snapshot is missed even if none needs it" {
  archive = one_chain_archive()
  with Sink = archive, Table = archive.restore(1) { _ = store(:changes) }
  expect_unrestorable(archive, [4], Damage { number: 4, problem: harm(4, :remove) })
}

test "changes still finish once their base's base is deleted, and a full snapshot mends that" {
  archive = three_chain_archive()
  cause = Damage { number: 5, problem: :missing }
  with Sink = archive, Table = archive.restore() {
    io.remove(file_of(5))
    set([0], [8])
    expect store(:changes) == (7, :changes, 6, 1)
    expect archive.restore() fails :damaged(cause)
    expect_unrestorable(archive, [5, 6, 7], cause)
    expect store(:full) == (8, :full, 7, 4)
  }

  expect restored(archive, 8) == [8, 6, 9, 7]
  expect archive.trim(1) == [1, 2, 3, 6, 7] and archive.check() == []
}

test "a listing shows a snapshot whose label is damaged, among the others" {
  archive = one_chain_archive()
  io.save(file_of(3), "")
  expect archive.list()
    is [:stored(_), :damaged(Damage { number: 3, problem: :cut_short }), :stored(_)]
}

test "one of the archive's own snapshots can't stand in for another" {
  archive = one_chain_archive()
  io.save(file_of(4), io.read(file_of(each(1, 3))))
  expect_unrestorable(archive, [4], Damage { number: 4, problem: :swapped })
}

test "changes never land on a base from a copy of the archive that has gone its own way" {
  archive = one_chain_archive()
  copy_folder("backups", "copy")
  for (place, value) in [(archive, u8(6)), (Archive.new("copy"), u8(7))] {
    with Sink = place, Table = place.restore() {
      set([0], [value])
      for _ in 0..2 { _ = store(:changes) }
    }
  }

  io.remove(file_of(5))
  copy_in(5, "copy")
  expect archive.restore() fails :damaged(Damage { number: 5, problem: :swapped })
}

test "a link out of the folder isn't followed" {
  archive = one_chain_archive()
  path = file_of(3)
  io.rename(path, "outside")
  file_details.make_symlink("../outside", path)
  expect archive.restore() fails :damaged(Damage { number: 3, problem: :unreadable(_) })
  expect archive.check().map(it => it.number) == [3, 4]
}

test "an archive that has lost its marker still works, and gets it back" {
  archive = one_chain_archive()
  markers = names_ending(".archive")
  io.remove("backups/{markers[0]}")
  with Sink = archive, Table = archive.restore() { _ = store(:changes) }
  expect names_ending(".archive") == markers and restored(archive) == [0, 2, 9, 4]
}

fn error_of_listing(archive: Archive) -> io.Error {
  _ = archive.list() catch :disk(error) { return error }
  panic("it was listed")
}

test "with the marker lost, a link or a folder in a snapshot's place fails each call, and is named" {
  archive = three_chain_archive()
  path = file_of(2)
  io.remove(path)
  if each(false, true) { io.make_folders(path) } else { file_details.make_symlink("nothing", path) }
  io.remove("backups/{names_ending(".archive")[0]}")

  error = error_of_listing(archive)
  expect error.path.contains("00000002-")
  expect archive.check() fails :disk(error)
  expect archive.restore() fails :disk(error)
  expect archive.trim(3) fails :disk(error)
}

test "nothing is restored if it isn't clear which archive the folder has" {
  archive = one_chain_archive()
  _ = harm(1, :replace)
  if each(true, false) {
    io.remove("backups/{names_ending(".archive")[0]}")
  } else {
    io.save("backups/{names_ending(".archive", "other")[0]}", "")
  }

  expect archive.restore(1) fails :mixed
}

test "a bad backup doesn't push good ones out" {
  archive = three_chain_archive()
  var contents = io.read(file_of(6))
  expect contents.pop() == 7
  io.save(file_of(6), contents + [8])

  before = Fs.files
  expect archive.trim(each(1, 2, 100)) fails :damaged(Damage { number: 6, problem: :altered })
  expect Fs.files == before
}

test "a trim names damage to any snapshot that a kept one needs, and removes nothing" {
  archive = one_chain_archive()
  with Sink = archive, Table = archive.restore(3) { _ = store(:changes) }
  number = each(1, 3)
  cause = Damage { number, problem: harm(number, each(Harm.all)) }

  before = Fs.files
  expect archive.trim(1) fails :damaged(cause)
  expect Fs.files == before
}

test "an older snapshot that's cut short is trimmed like any other" {
  archive = three_chain_archive()
  io.save(file_of(2), io.read(file_of(2))[..each(0, 100, 260)])
  expect archive.trim(3) == [1, 2]
  expect_sound(archive)
}

test "an older snapshot that's altered or swapped is trimmed like any other" {
  archive = three_chain_archive()
  _ = harm(3, each(:change_byte, :overwrite, :replace))
  expect archive.trim(2) == [1, 2, 3]
  expect_sound(archive)
}

test "two files with one number are damage if they're among the newest, and otherwise both go" {
  archive = three_chain_archive()
  _ = one_chain_archive("other")
  copy_in(3, "other")
  expect archive.trim(3) fails :damaged(Damage { number: 3, problem: :swapped })
  expect archive.trim(2) == [1, 2, 3]
  expect_sound(archive)
}

test "a trim removes a link, and not what it leads to" {
  archive = three_chain_archive()
  path = file_of(3)
  io.rename(path, "outside")
  file_details.make_symlink("../outside", path)
  expect archive.trim(2) == [1, 2, 3] and io.exists("outside")
  expect_sound(archive)
}

test "a link to nothing is damage, and isn't taken for a snapshot that has just been trimmed" {
  archive = one_chain_archive()
  path = file_of(4)
  io.remove(path)
  file_details.make_symlink("nothing", path)
  expect archive.restore() fails :damaged(Damage { number: 4, problem: :unreadable(_) })
  expect archive.check().map(it => it.number) == [4] and archive.list().size == 3
}

test "an archive still works if its trims' notice is lost, or can't be opened" {
  archive = three_chain_archive()
  _ = archive.trim(3)
  notice: Path = "backups/snaptable.trimmed"
  if each(false, true) {
    file_details.chmod(notice, 0)
  } else {
    io.remove(notice)
    if each(false, true) { file_details.make_symlink("nothing", notice) }
  }

  expect_sound(archive)
  with Sink = archive, Table = archive.restore() { _ = store(:full) }
  expect archive.trim(1) == [3, 5, 6]
}
