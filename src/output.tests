import sim
import system { FakeDisk }

with Fs, Disk, FileInfo, FileControl = FakeDisk.new()

const roll = "0123456789abcdefghijklmnopqrstuvwxyz"

fn write_roll(sync_interval: Size) {
  write("roll.pbm", roll.size, sync_interval, add => for part in roll.bytes.chunks(3) { add(part) })
}

test "a large file's space is reserved, and it's synced as it's written" {
  write_roll(10)
  expect io.read_text("roll.pbm") == roll
  expect Disk.reserve.calls.map(call => call.args.count) == [roll.size]
  expect Disk.sync_yielding.calls.count(call => not call.args.whole) >= 2
}

test "a small file is only saved" {
  write_roll(roll.size)
  expect io.read_text("roll.pbm") == roll and Disk.reserve.calls.is_empty()
}

test "a disk that can't reserve space is still written" {
  Disk.reserve.answer_next(:failed(each(:unsupported, :full)))
  write_roll(10)
  expect io.read_text("roll.pbm") == roll
}

test "if an early sync fails, the old file stays" {
  io.save("roll.pbm", "old")
  Disk.sync_yielding.answer_next(each(:failed(:full), :malformed))
  expect write_roll(10) fails io.Error { .. }
  expect Fs.files.keys() == ["roll.pbm"] and io.read_text("roll.pbm") == "old"
}

const leftover = ".roll.pbm.30c3a74648835271-2.saving~"

test "a killed run's draft is removed, whichever way the roll is written" {
  Fs.files[leftover] = []
  write_roll(each(10, roll.size))
  expect Fs.files.keys() == ["roll.pbm"]
}

test "a leftover that can't be removed doesn't fail the save" {
  Fs.files[leftover] = []
  if each(false, true) { Fs.denied = [leftover] } else { Fs.list.answer_next(:failed(:denied)) }
  write_roll(10)
  expect io.read_text("roll.pbm") == roll and Fs.files.has(leftover)
}

test "whatever fails, even the power, the file is the old one or the whole new one" {
  io.save("roll.pbm", "old")
  var is_saved = false
  simulate(() => {
    write_roll(10) catch _ { return }
    is_saved = true
  })

  Disk.restart(Sim.below(9))
  saved = io.read_text("roll.pbm")
  expect saved == roll or (saved == "old" and not is_saved)
}

test "after a crash at any point, the file is the old one or the whole new one" {
  io.save("roll.pbm", "old")
  simulate(() => sim.with_crashes(() => {
    write_roll(10) catch _ {}
  }))

  Disk.restart(Sim.below(9))
  expect io.read_text("roll.pbm") is output.roll | "old"
}
