// Finds the drawings in the scan files. Their dots stay on the disk until they're needed.
import cores
import io
import ./geometry { Area }
import ./pbm
import ./trim

// About how much is read at once. It's small enough to stay in the processor's cache.
pub const chunk_size = 256 * 1024

// Reading past this many unwanted bytes takes about as long as starting another read.
const max_skipped = 6000

// About how much of a picture one core trims before it takes another share.
const share_size = 8 << 20

// One picture in a scan file.
pub type Scan {
  // The file's name, with "#2" and so on after it for the later pictures in one file.
  pub readonly name: Text,
  path: Path,
  stat: io.Stat,
  header: pbm.Header,
  raster_at: Size,
}

// `inked_area` is what's left after trimming, or none if the drawing is blank.
pub type Drawing { pub readonly scan: Scan, pub readonly inked_area: Area? }

// A scan's dots, in its open file.
pub type Raster { file: io.File, at: Size, line_size: Size }

// `size` bytes from each of `count` lines.
pub data Block { top: Size, count: Size, first_byte: Size, size: Size }

pub data BadScan { name: Text, problem: pbm.Problem }

// Some lines of the scan at this position in the batch.
data Share { scan: Size, top: Size, bottom: Size }

// Reads only the pictures' headers.
pub fn find(path: Path, file_name: Str) -> List<Scan> {
  file = io.open(path)
  stat = file.stat()
  if stat.kind is not :file { fail BadScan { name: file_name, problem: :not_a_file } }

  file.fail_if_changed(() => {
    var scans = List<Scan>(), at: Size = 0
    loop {
      name = if scans.is_empty() { "{file_name}" } else { "{file_name}#{scans.size + 1}" }
      found = find_picture(file, at) catch pbm.Problem(problem) { fail BadScan { name, problem } }
      (header, raster_at) = found else break
      scans.push(Scan { name, path, stat, header, raster_at })
      at = raster_at + header.raster_size()
    }

    scans
  })
}

// Returns the next picture's header and the offset of its dots, or none after the last picture.
fn find_picture(file: io.File, at: Size) -> (pbm.Header, Size)? {
  var reader = file.reader(at: at), raster_at = at
  found = pbm.read_header(() => {
    if reader.fill(1) < 1 { return none }
    byte = reader.buffered()[0]
    reader.skip(1)
    raster_at += 1
    byte
  })

  if found is none and at == 0 { fail pbm.Problem.not_pbm }
  header = try found
  if header.raster_size() > file.size() - raster_at { fail pbm.Problem.cut_short }
  (header, raster_at)
}

// Trims on all cores, which share even one scan if it's large.
pub fn trim_all(take scans: List<Scan>) -> List<Drawing> {
  var shares = List<Share>()
  for index, scan in scans {
    height = scan.header.height
    lines_at_once = share_size.ceil_div(scan.line_size())
    for top in 0..height by lines_at_once {
      shares.push(Share { scan: index, top, bottom: min(top + lines_at_once, height) })
    }
  }

  areas = cores.map(shares, share => scans[share.scan].find_ink(share.top, share.bottom))
  var drawings = List<Drawing>()
  for scan in take scans { drawings.push(Drawing { scan, inked_area: none }) }
  for i, share in shares {
    edit drawing = drawings[share.scan]
    drawing.inked_area = geometry.enclosing(drawing.inked_area, areas[i])
  }

  drawings
}

fn Scan.line_size(self) -> Size { pbm.line_size(@header.width) }

fn Scan.find_ink(self, top: Size, bottom: Size) -> Area? {
  line_size = @line_size()
  lines_at_once = min(chunk_size.ceil_div(line_size), bottom - top)
  var inked_area: Area? = none, chunk = List.filled(lines_at_once * line_size, u8(0))
  @with_raster(raster => {
    for y in top..bottom by lines_at_once {
      edit lines = chunk[..min(lines_at_once, bottom - y) * line_size]
      read_fully(raster.file, raster.at + y * line_size, edit lines)
      inked_area = geometry.enclosing(inked_area, trim.inked_area(edit lines, @header.width, y))
    }
  })

  inked_area
}

// The file is only open for this call, since a batch can have more files than may be open at once.
// It has to be as it was when it was found, or new dots in its margins could be lost.
pub fn Scan.with_raster<T: Owned, E>(self, f: fn(Raster) -> T fails E) -> T {
  raster = Raster { file: io.open(@path), at: @raster_at, line_size: @line_size() }
  result = f(raster)
  if raster.file.stat() != @stat { fail raster.file.error(:changed) }
  result
}

// How far apart `read` puts lines of this size. It reads past the rest of each if that's quicker.
pub fn Raster.stride(self, size: Size) -> Size {
  if @line_size - size <= max_skipped { @line_size } else { size }
}

// Puts the block's lines in `into`. The bytes between them may be changed too.
pub fn Raster.read(self, block: Block, edit into: [u8]) {
  require block.count > 0, block.size > 0, block.first_byte + block.size <= @line_size

  start = @at + block.top * @line_size + block.first_byte
  if @stride(block.size) == @line_size {
    read_fully(@file, start, edit into[..(block.count - 1) * @line_size + block.size])
  } else {
    for i in 0..block.count {
      read_fully(@file, start + i * @line_size, edit into.chunk(i, block.size))
    }
  }
}

// The file's size has been checked, so it can only end early if something has changed it.
fn read_fully(file: io.File, at: Int, edit into: [u8]) {
  if file.read_at(at, edit into) < into.size { fail file.error(:changed) }
}
