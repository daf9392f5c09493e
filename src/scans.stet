// Finds the drawings in the scan files. Their dots stay on the disk until they're needed.
import cores
import io
import ./bits
import ./geometry { Area }
import ./pbm
import ./trim

// About how much is read at once. It's small enough to stay in the processor's cache.
pub const chunk_size = 256 * 1024

// Reading past this many unwanted bytes takes about as long as starting another read.
const max_skipped = 6000

// About how much of a picture one core trims before it takes another share.
const share_size = 8 << 20

// One picture in a scan file.
pub type Scan {
  // The file's name, with "#2" and so on after it for the later pictures in one file.
  pub readonly name: Text,
  path: Path,
  stat: io.Stat,
  header: pbm.Header,
  raster_at: Size,
}

// `inked_area` is what's left after trimming, or none if the drawing is blank.
pub type Drawing { pub readonly scan: Scan, pub readonly inked_area: Area? }

// A scan's dots, in its open file.
pub type Raster { file: io.File, at: Size, line_size: Size }

// `size` bytes from each of `count` lines.
pub data Block { top: Size, count: Size, first_byte: Size, size: Size }

pub data BadScan { name: Text, problem: pbm.Problem }

// Some lines of the scan at this position in the batch.
data Share { scan: Size, top: Size, bottom: Size }

// Whether all that has been read from the scan's file agrees with these bytes.
pub spec fn Scan.is_in(self, file: [u8]) -> Bool { io.holds(@path.display(), file) }

// Whether the scan has a black dot there, if its file holds these bytes.
pub spec fn Scan.is_black(self, file: [u8], x: Int, y: Int) -> Bool {
  x < @header.width and 0 <= y < @header.height and @is_set(file, x, y)
}

// The same, but for any bit of the file, even one that's spare or outside the picture.
pub spec fn Scan.is_set(self, file: [u8], x: Int, y: Int) -> Bool {
  x >= 0
    and bits.has_dot(file.get(@raster_at + y * pbm.line_size(@header.width) + x / 8) else 0, x % 8)
}

// Whether the area has all of these lines' black dots, and no white margin.
pub spec fn Scan.is_trimmed(self, file: [u8], top: Int, bottom: Int, area: Area?) -> Bool {
  @has_ink_within(file, top, bottom, area) and @has_ink_at_edges(file, area)
}

// Whether the area has every black dot of the lines from `top` up to `bottom`.
pub spec fn Scan.has_ink_within(self, file: [u8], top: Int, bottom: Int, area: Area?) -> Bool {
  every x: Int, y: Int {
    if top <= y < bottom and @is_black(file, x, y) { area is some(it) and it.has(x, y) }
  }
}

// Whether each edge of the area is in line with a black dot, so that it can't be trimmed further.
pub spec fn Scan.has_ink_at_edges(self, file: [u8], area: Area?) -> Bool {
  if area is some(it) {
    (any y: Int { @is_black(file, it.left, y) })
      and (any y: Int { @is_black(file, it.right() - 1, y) })
      and (any x: Int { @is_black(file, x, it.top) })
      and any x: Int { @is_black(file, x, it.bottom() - 1) }
  } else {
    true
  }
}

// Reads only the pictures' headers.
pub fn find(path: Path, file_name: Str) -> List<Scan> {
  file = io.open(path)
  stat = file.stat()
  if stat.kind is not :file { fail BadScan { name: file_name, problem: :not_a_file } }

  file.fail_if_changed(() => {
    var scans = List<Scan>(), at: Size = 0
    loop {
      name = if scans.is_empty() { "{file_name}" } else { "{file_name}#{scans.size + 1}" }
      found = find_picture(file, at) catch pbm.Problem(problem) { fail BadScan { name, problem } }
      (header, raster_at) = found else break
      scans.push(Scan { name, path, stat, header, raster_at })
      at = raster_at + header.raster_size()
    }

    scans
  })
}

// Returns the header that the file starts with, if it's an ordinary file and has one. Nothing else
// is opened, since that could disturb a pipe or a device.
pub fn first_header(path: Path) -> pbm.Header? {
  if io.stat(path)?.kind != :file { return none }
  (header, _) = try (read_header_at(io.open(path), 0) catch pbm.Problem(_) { return none })
  header
}

// Whether it's a raw or plain PBM file, or can't be read to find out.
pub fn may_be_pbm(path: Path) -> Bool {
  {
    first_header(path) is not none
      or (io.stat(path)?.kind == :file and io.open(path).read_exact(0, 2) == copy "P1".bytes)
  } catch _ {
    true
  }
}

// Like `read_header_at`, but the file has to start with a picture, and to have all of its dots.
fn find_picture(file: io.File, at: Size) -> (pbm.Header, Size)? {
  found = read_header_at(file, at)
  if found is none and at == 0 { fail pbm.Problem.not_pbm }
  (header, raster_at) = try found
  if header.raster_size() > file.size() - raster_at { fail pbm.Problem.cut_short }
  (header, raster_at)
}

// Returns the next picture's header and the offset of its dots, or none after the last picture.
fn read_header_at(file: io.File, at: Size) -> (pbm.Header, Size)? {
  var reader = file.reader(at: at), raster_at = at
  found = pbm.read_header(() => {
    if reader.fill(1) < 1 { return none }
    byte = reader.buffered()[0]
    reader.skip(1)
    raster_at += 1
    byte
  })

  (try found, raster_at)
}

// Trims on all cores, which share even one scan if it's large.
pub fn trim_all(take scans: List<Scan>) -> List<Drawing> {
  claim never uses files except [files.read]
  claim if succeeds {
    result.size == scans.size and every i, scan in scans { identical(result[i].scan, scan) }
  }

  // What's left of each scan is the smallest rectangle that has all of its black dots.
  claim if succeeds {
    every drawing in result {
      every file: List<u8> {
        scan = drawing.scan
        if scan.is_in(file) {
          scan.is_trimmed(file, 0, scan.header.height, drawing.inked_area)
        }
      }
    }
  }

  shares = share_out(scans)
  areas = cores.map(shares, share => scans[share.scan].trim_share(share.top, share.bottom))
  prove every i, share in shares {
    every file: List<u8> {
      scan = scans[share.scan]
      if scan.is_in(file) { scan.is_trimmed(file, share.top, share.bottom, areas[i]) }
    }
  }

  gather(scans, shares, areas)
}

// Joins the areas that were found in each scan's shares.
fn gather(take scans: List<Scan>, shares: [Share], areas: [Area?]) -> List<Drawing> {
  proved require areas.size == shares.size and are_shares_of(shares, scans)
  claim result.size == scans.size and every i, scan in scans { identical(result[i].scan, scan) }
  claim every index, scan in scans {
    every file: List<u8> {
      if are_trimmed(scan, index, file, shares, areas) {
        scan.is_trimmed(file, 0, scan.header.height, result[index].inked_area)
      }
    }
  }

  var joined = List<Area?>.filled(scans.size, none)
  for i, share in shares {
    invariant every k in 0..i { geometry.encloses(joined[shares[k].scan], areas[k]) }
    invariant every index, scan in scans {
      every file: List<u8> {
        if are_trimmed(scan, index, file, shares, areas) {
          scan.has_ink_at_edges(file, joined[index])
        }
      }
    }

    joined[share.scan] = geometry.enclosing(joined[share.scan], areas[i])
  }

  var drawings = List<Drawing>()
  for index, scan in take scans { drawings.push(Drawing { scan, inked_area: joined[index] }) }
  drawings
}

spec fn are_trimmed(scan: Scan, index: Int, file: [u8], shares: [Share], areas: [Area?]) -> Bool {
  areas.size == shares.size and every i, share in shares {
    if share.scan == index { scan.is_trimmed(file, share.top, share.bottom, areas[i]) }
  }
}

// Every line of every scan is in a share, and a share has only lines of its scan.
spec fn are_shares_of(shares: [Share], scans: [Scan]) -> Bool {
  (every index, scan in scans {
    every y in 0..scan.header.height { is_shared(shares, index, y) }
  })
    and every it in shares {
      it.scan < scans.size and it.top < it.bottom <= scans[it.scan].header.height
    }
}

fn share_out(scans: [Scan]) -> List<Share> {
  claim are_shares_of(result, scans)

  var shares = List<Share>()
  for index, scan in scans {
    height = scan.header.height
    lines_at_once = share_size.ceil_div(scan.line_size())
    var top: Size = 0
    while top < height {
      bottom = min(top + lines_at_once, height)
      shares.push(Share { scan: index, top, bottom })
      top = bottom
    }
  }

  shares
}

spec fn is_shared(shares: [Share], scan: Int, y: Int) -> Bool {
  any share in shares { share.scan == scan and share.top <= y < share.bottom }
}

fn Scan.line_size(self) -> Size { pbm.line_size(@header.width) }

fn Scan.trim_share(self, top: Size, bottom: Size) -> Area? {
  require top < bottom <= @header.height
  claim every file: List<u8> {
    if succeeds and @is_in(file) { @is_trimmed(file, top, bottom, result) }
  }

  @with_raster(raster => @find_ink(raster, top, bottom))
}

fn Scan.find_ink(self, raster: Raster, top: Size, bottom: Size) -> Area? {
  proved require raster.is_of(self), top < bottom <= @header.height
  claim every file: List<u8> {
    if succeeds and @is_in(file) { @is_trimmed(file, top, bottom, result) }
  }

  line_size = @line_size()
  lines_at_once = min(chunk_size.ceil_div(line_size), bottom - top)
  var inked_area: Area? = none, chunk = List.filled(lines_at_once * line_size, u8(0)), y = top
  while y < bottom {
    invariant every file: List<u8> {
      if @is_in(file) { @is_trimmed(file, top, y, inked_area) }
    }

    count = min(lines_at_once, bottom - y)
    found = @trim_lines(raster, y, count, edit chunk[..count * line_size])
    inked_area = geometry.enclosing(inked_area, found)
    y += count
  }

  inked_area
}

fn Scan.trim_lines(self, raster: Raster, top: Size, count: Size, edit lines: [u8]) -> Area? {
  proved require raster.is_of(self),
    top + count <= @header.height,
    lines.size == count * @line_size()
  claim every file: List<u8> {
    if succeeds and @is_in(file) { @is_trimmed(file, top, top + count, result) }
  }

  read_fully(raster.file, raster.at + top * raster.line_size, edit lines)
  prove every file: List<u8> {
    if @is_in(file) {
      every x in 0..@header.width, y in 0..count {
        bits.is_black_at(lines, raster.line_size, x, y) == @is_black(file, x, top + y)
      }
    }
  }

  trim.inked_area(edit lines, @header.width, top)
}

pub spec fn Raster.is_of(self, scan: Scan) -> Bool {
  @file.name == scan.path.display() and @at == scan.raster_at and @line_size == scan.line_size()
}

// The file is only open for this call, since a batch can have more files than may be open at once.
// It has to be as it was when it was found, or new dots in its margins could be lost.
pub fn Scan.with_raster<T: Owned, E>(self, f: fn(Raster) -> T fails E) -> T {
  raster = Raster { file: io.open(@path), at: @raster_at, line_size: @line_size() }
  result = f(raster)
  if raster.file.stat() != @stat { fail raster.file.error(:changed) }
  result
}

pub spec fn Raster.is_in(self, file: [u8]) -> Bool { io.holds(@file.name, file) }

// The same as `Scan.is_set`, for a scan that's open. So it doesn't stop at the picture's edge.
pub spec fn Raster.is_set(self, file: [u8], x: Int, y: Int) -> Bool {
  x >= 0 and bits.has_dot(@byte(file, x / 8, y), x % 8)
}

spec fn Raster.byte(self, file: [u8], k: Int, y: Int) -> u8 {
  file.get(@at + y * @line_size + k) else 0
}

// How far apart `read` puts lines of this size. It reads past the rest of each if that's quicker.
pub fn Raster.stride(self, size: Size) -> Size {
  if @line_size - size <= max_skipped { @line_size } else { size }
}

// Puts the block's lines in `into`. The bytes between them may be changed too.
pub fn Raster.read(self, block: Block, edit into: [u8]) {
  require block.count > 0, block.size > 0, block.first_byte + block.size <= @line_size
  spec stride = @stride(block.size)
  claim every file: List<u8> {
    if succeeds and @is_in(file) {
      every x in 0..8 * block.size, y in 0..block.count {
        bits.is_black_at(into, stride, x, y)
          == @is_set(file, 8 * block.first_byte + x, block.top + y)
      }
    }
  }

  start = @at + block.top * @line_size + block.first_byte
  if @stride(block.size) == @line_size {
    read_fully(@file, start, edit into[..(block.count - 1) * @line_size + block.size])
  } else {
    for i in 0..block.count {
      invariant every file: List<u8> {
        if @is_in(file) { @has_lines(file, block, into, block.size, i) }
      }

      read_fully(@file, start + i * @line_size, edit into.chunk(i, block.size))
    }
  }
}

spec fn Raster.has_lines(
  self,
  file: [u8],
  block: Block,
  lines: [u8],
  stride: Int,
  count: Int,
) -> Bool {
  every k in 0..block.size, y in 0..count {
    bits.byte_at(lines, stride, k, y) == @byte(file, block.first_byte + k, block.top + y)
  }
}

// The file's size has been checked, so it can only end early if something has changed it.
fn read_fully(file: io.File, at: Int, edit into: [u8]) {
  claim every contents: List<u8> {
    if succeeds and io.holds(file.name, contents) {
      every i, byte in into { contents.get(at + i) == byte }
    }
  }

  if file.read_at(at, edit into) < into.size { fail file.error(:changed) }
}
