// Finds the drawings in the scan files. Their dots stay on the disk until they're needed.
import cli
import io
import ./pbm

pub type Drawing {
  // The file's name, with "#2" and so on after it for the later pictures in one file.
  pub readonly name: Text,
  pub readonly header: pbm.Header,
}

pub data BadScan { name: Text, problem: pbm.Problem }

pub fn find_drawings(source: cli.File) -> List<Drawing> {
  file = io.open(source.path())
  file.fail_if_changed(() => {
    var drawings = List<Drawing>(), at: Size = 0
    loop {
      name = if drawings.is_empty() {
        "{source.text()}"
      } else {
        "{source.text()}#{drawings.size + 1}"
      }

      found = find_picture(file, at) catch pbm.Problem(problem) { fail BadScan { name, problem } }
      (header, raster_at) = found else break
      drawings.push(Drawing { name, header })
      at = raster_at + header.raster_size()
    }

    drawings
  })
}

// Returns the next picture's header and the offset of its dots, or none after the last picture.
fn find_picture(file: io.File, at: Size) -> (pbm.Header, Size)? {
  var reader = file.reader(at: at), raster_at = at
  found = pbm.read_header(() => {
    if reader.fill(1) < 1 { return none }
    byte = reader.buffered()[0]
    reader.skip(1)
    raster_at += 1
    byte
  })

  if found is none and at == 0 { fail pbm.Problem.not_pbm }
  header = try found
  if header.raster_size() > file.size() - raster_at { fail pbm.Problem.cut_short }
  (header, raster_at)
}
