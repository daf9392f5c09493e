import system { FakeDisk }

with Fs, Disk, FileInfo, FileControl = FakeDisk.new()

test "a stream that can't be looked up is taken to lead elsewhere" {
  io.save("roll.pbm", "old")
  FileInfo.stat.answer_next(:failed(:denied))
  expect not Stream.output.leads_to("roll.pbm")
}
