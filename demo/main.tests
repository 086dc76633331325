import system { FakeDisk, FakeLog, FakeStdout }

with Fs, Disk, FileInfo, FileControl = FakeDisk.new()

test "the demo saves a picture" {
  var stdout = FakeStdout.new()
  code = with Console = edit stdout, Log = FakeLog.new() { main() }
  expect code == 0
  file = io.read("inbox.bmp")
  expect file.starts_with("BM")
    and file.le32(2) == u32(file.size)
    and file.size == 54 + 4 * 560 * 448
}
