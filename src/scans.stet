// Finds the drawings in the scan files. Their dots stay on the disk until they're needed.
import cli
import io
import ./geometry { Area }
import ./pbm
import ./trim

// About how much is read at once. It's small enough to stay in the processor's cache.
const chunk_size = 256 * 1024

pub type Drawing {
  // The file's name, with "#2" and so on after it for the later pictures in one file.
  pub readonly name: Text,
  // What's left after trimming, or none if the drawing is blank.
  pub readonly inked_area: Area?,
}

pub data BadScan { name: Text, problem: pbm.Problem }

pub fn find_drawings(source: cli.File) -> List<Drawing> {
  file = io.open(source.path())
  file.fail_if_changed(() => {
    var drawings = List<Drawing>(), at: Size = 0
    loop {
      name = if drawings.is_empty() {
        "{source.text()}"
      } else {
        "{source.text()}#{drawings.size + 1}"
      }

      found = find_picture(file, at) catch pbm.Problem(problem) { fail BadScan { name, problem } }
      (header, raster_at) = found else break
      drawings.push(Drawing { name, inked_area: find_ink(file, header, raster_at) })
      at = raster_at + header.raster_size()
    }

    drawings
  })
}

// Returns the next picture's header and the offset of its dots, or none after the last picture.
fn find_picture(file: io.File, at: Size) -> (pbm.Header, Size)? {
  var reader = file.reader(at: at), raster_at = at
  found = pbm.read_header(() => {
    if reader.fill(1) < 1 { return none }
    byte = reader.buffered()[0]
    reader.skip(1)
    raster_at += 1
    byte
  })

  if found is none and at == 0 { fail pbm.Problem.not_pbm }
  header = try found
  if header.raster_size() > file.size() - raster_at { fail pbm.Problem.cut_short }
  (header, raster_at)
}

fn find_ink(file: io.File, header: pbm.Header, raster_at: Size) -> Area? {
  line_size = pbm.line_size(header.width)
  lines_at_once = min(chunk_size.ceil_div(line_size), header.height)
  var trimmer = trim.Trimmer(header.width), chunk = List.filled(lines_at_once * line_size, u8(0))
  for top in 0..header.height by lines_at_once {
    edit lines = chunk[..min(lines_at_once, header.height - top) * line_size]
    read_fully(file, raster_at + top * line_size, edit lines)
    trimmer.add(lines)
  }

  trimmer.inked_area()
}

// The file's size has been checked, so it can only end early if something has changed it.
fn read_fully(file: io.File, at: Int, edit into: [u8]) {
  if file.read_at(at, edit into) < into.size { fail file.error(:changed) }
}
