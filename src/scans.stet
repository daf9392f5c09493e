// Finds the drawings in the scan files. Their dots stay on the disk until they're needed.
import io
import ./geometry { Area }
import ./pbm
import ./trim

// About how much is read at once. It's small enough to stay in the processor's cache.
const chunk_size = 256 * 1024

// Reading past this many unwanted bytes takes about as long as starting another read.
const max_skipped = 2048

pub type Drawing {
  // The file's name, with "#2" and so on after it for the later pictures in one file.
  pub readonly name: Text,
  // What's left after trimming, or none if the drawing is blank.
  pub readonly inked_area: Area?,
  path: Path,
  stat: io.Stat,
  raster_at: Size,
  line_size: Size,
}

// A drawing's dots, in its open file.
pub type Raster { file: io.File, at: Size, line_size: Size }

// `size` bytes from each of `count` lines.
pub data Block { top: Size, count: Size, first_byte: Size, size: Size }

pub data BadScan { name: Text, problem: pbm.Problem }

pub fn find_drawings(path: Path, file_name: Str) -> List<Drawing> {
  file = io.open(path)
  stat = file.stat()
  if stat.kind is not :file { fail BadScan { name: file_name, problem: :not_a_file } }

  file.fail_if_changed(() => {
    var drawings = List<Drawing>(), at: Size = 0
    loop {
      name = if drawings.is_empty() { "{file_name}" } else { "{file_name}#{drawings.size + 1}" }
      found = find_picture(file, at) catch pbm.Problem(problem) { fail BadScan { name, problem } }
      (header, raster_at) = found else break
      inked_area = find_ink(file, header, raster_at)
      line_size = pbm.line_size(header.width)
      drawings.push(Drawing { name, inked_area, path, stat, raster_at, line_size })
      at = raster_at + header.raster_size()
    }

    drawings
  })
}

// Returns the next picture's header and the offset of its dots, or none after the last picture.
fn find_picture(file: io.File, at: Size) -> (pbm.Header, Size)? {
  var reader = file.reader(at: at), raster_at = at
  found = pbm.read_header(() => {
    if reader.fill(1) < 1 { return none }
    byte = reader.buffered()[0]
    reader.skip(1)
    raster_at += 1
    byte
  })

  if found is none and at == 0 { fail pbm.Problem.not_pbm }
  header = try found
  if header.raster_size() > file.size() - raster_at { fail pbm.Problem.cut_short }
  (header, raster_at)
}

fn find_ink(file: io.File, header: pbm.Header, raster_at: Size) -> Area? {
  line_size = pbm.line_size(header.width)
  lines_at_once = min(chunk_size.ceil_div(line_size), header.height)
  var inked_area: Area? = none, chunk = List.filled(lines_at_once * line_size, u8(0))
  for top in 0..header.height by lines_at_once {
    edit lines = chunk[..min(lines_at_once, header.height - top) * line_size]
    read_fully(file, raster_at + top * line_size, edit lines)
    inked_area = geometry.enclosing(inked_area, trim.inked_area(edit lines, header.width, top))
  }

  inked_area
}

// The file is only open for this call, since a batch can have more files than may be open at once.
// It has to be as it was when it was trimmed, or new dots in its margins would be lost.
pub fn Drawing.with_raster<E>(self, f: fn(Raster) fails E) {
  raster = Raster { file: io.open(@path), at: @raster_at, line_size: @line_size }
  f(raster)
  if raster.file.stat() != @stat { fail raster.file.error(:changed) }
}

// Puts the block's lines in `into`, `stride` bytes apart.
pub fn Raster.read(self, block: Block, edit into: [u8], stride: Size) {
  require 0 < block.size <= stride, block.first_byte + block.size <= @line_size

  start = @at + block.top * @line_size + block.first_byte
  if @line_size - block.size > max_skipped {
    for i in 0..block.count {
      read_fully(@file, start + i * @line_size, edit into[i * stride..][..block.size])
    }

    return
  }

  lines_at_once = min(chunk_size.ceil_div(@line_size), block.count)
  var chunk = List.filled(lines_at_once * @line_size, u8(0))
  for done in 0..block.count by lines_at_once {
    count = min(lines_at_once, block.count - done)
    read_fully(
      @file,
      start + done * @line_size,
      edit chunk[..(count - 1) * @line_size + block.size],
    )
    for i in 0..count {
      into[(done + i) * stride..][..block.size].copy_from(chunk[i * @line_size..][..block.size])
    }
  }
}

// The file's size has been checked, so it can only end early if something has changed it.
fn read_fully(file: io.File, at: Int, edit into: [u8]) {
  if file.read_at(at, edit into) < into.size { fail file.error(:changed) }
}
