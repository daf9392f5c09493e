import io
import random
import system { FakeDisk }
import ./geometry { Area }
import ./layout { Layout }
import ./pictures { Picture }
import ./pieces { Piece }
import ./roll { Roll }
import ./scans

with Fs, Disk, FileInfo, FileControl = FakeDisk.new()

type Count = Int where 1 <= it <= 5
type Extent = Int where 1 <= it <= 1600
type Lengths = List<Extent> where 1 <= it.size <= 4

// Turned pieces of these lengths, two to a row.
fn turned_pieces(lengths: Lengths) -> Layout {
  batch = lengths.map(width => {
    Piece { drawing: 0, area: Area { left: 3, top: 0, width, height: 2 }, is_turned: true }
  })

  paper = Roll { width: 9, dpi: 10, gap: 5, overlap: 3 }
  Layout(batch.chunks(2).map(row => copy row), paper, names: [])
}

test "in whatever order cores finish, none is stuck, and each band is whole and in its turn" (
  lengths: Lengths,
  band_height: Extent,
  budget: u16,
  max_bands: Count,
  core_count: Count,
  seed: u32,
) {
  io.save("a.pbm", Picture.noise(1603, 2, 1).file())
  drawings = scans.trim_all(scans.find("a.pbm", "a.pbm"))
  plan = turned_pieces(lengths)
  to_turn = patches.cut(plan, budget)
  var schedule = Schedule(plan.length(), band_height, to_turn, budget, max_bands)
  var jobs = List<Job?>.filled(core_count, none)
  var rng = random.new(seed)
  var scratch = patches.Scratch {}
  var tile_lines = 0, written = 0, bands_held = 0
  while not jobs.all(job => job is some(:stop)) {
    // Every idle core asks for a job, and then one of the busy ones finishes.
    for core, edit job in jobs {
      if job is not none { continue }
      has_job = schedule.has_helper_job() or (core == writer and schedule.has_band_to_write())
      job = schedule.next(core)
      expect core == writer or has_job == (job is not none)
      bands_held += Int(job is some(:paint(_, _)))
    }

    expect bands_held <= max_bands
    busy =
      List.filled_by(core_count, core => core).filter(core => jobs[core] is not none | some(:stop))
    core = rng.choice(busy) else break
    match jobs[core].take() else panic("it's busy") {
      :turn(patch) => schedule.finish(:turned(patch, patch.turn(drawings, edit scratch)))
      :paint(band, _) => {
        tile_lines += band.tiles.sum(
          tile => min(tile.bottom, band.bottom) - max(tile.top, band.top)
        )
        schedule.finish(:painted(band.top, Buffer { lines: concat(["{band.top} {band.bottom}"]) }))
      }
      :write(buffer) => {
        end = min(written + band_height, plan.length())
        expect core == writer and buffer.lines == "{written} {end}".bytes
        (written, bands_held) = (end, bands_held - 1)
        schedule.finish(:written(buffer))
      }
      :stop => panic("it's busy")
    }
  }

  expect jobs.all(job => job is some(:stop))
  expect written == plan.length() and tile_lines == lengths.sum()
  expect schedule.tile_room == budget and schedule.tiles.is_empty()
}

test "patches that the next band doesn't need are turned only as far as the budget allows" {
  plan = turned_pieces([1600])
  var schedule = Schedule(plan.length(), 64, patches.cut(plan, 0), 2 * 32768, 1)
  expect schedule.next(1) is some(:turn(_)) and schedule.next(2) is some(:turn(_))
  expect schedule.next(3) is none
}
