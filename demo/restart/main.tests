import system { FakeDisk }

with Fs, Disk, FileInfo, FileControl = FakeDisk.new()

test "the example fails and stores nothing, if the archive has lost its only snapshot" {
  io.make_folders("backups")
  archive = Archive.new("backups")
  with Sink = archive, Table = Layout { records: 4, record_size: 1 } {
    for _ in 0..2 { _ = Snapshot.begin(:full).finish() }
  }

  expect archive.trim(1) == [1]
  for name in io.list_names("backups") {
    if name.ends_with(".snapshot") { io.remove("backups/{name}") }
  }

  before = Fs.files
  expect main() fails :lost
  expect Fs.files == before
}
