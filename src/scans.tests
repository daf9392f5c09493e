import system { FakeDisk }

with Fs, Disk, FileInfo, FileControl = FakeDisk.new()

test "a scan's ink is gathered from all of its shares, and from no other scan's" {
  // Each line is a megabyte, so the shares have 8 lines, and the second is blank.
  line_size = 1 << 20
  var raster = List.filled(20 * line_size, u8(0))
  raster[3 * line_size + 500] = 0x01
  raster[18 * line_size + 2] = 0x40
  io.save("a.pbm", concat(["P4 8 1 x", "P4 {8 * line_size} 20 ", raster, "P4 1 1 x"]))

  expect trim_all(find("a.pbm", "a.pbm")).map(drawing => drawing.inked_area) == [
    Area { left: 1, top: 0, width: 4, height: 1 },
    Area { left: 17, top: 3, width: 4008 - 17, height: 16 },
    none,
  ]
}

test "a scan that has changed since its header was read is refused" {
  io.save("a.pbm", "P4 8 2 xx")
  scans = find("a.pbm", "a.pbm")
  io.save("a.pbm", each("P4 16 1 xx", "P4 8 1 x"))
  expect trim_all(scans) fails io.Error { reason: :changed, .. }
}
