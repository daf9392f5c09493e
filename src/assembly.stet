// Writes the roll, with all cores turning tiles and painting bands, and one of them writing.
must only panic explicitly

import cores
import io
import tasks
import ./bands { BandHeight }
import ./layout { Layout }
import ./output
import ./patches
import ./pbm
import ./scans { Drawing }
import ./schedule { Done, Job, Schedule, writer }

// Each band is a job and a write, so short ones are taken several at a time, to make up this size.
const min_band_size = 512 << 10

// The bytes that the bands in hand may take, unless one line alone is larger.
const bands_budget = 32 << 20

// The most that a slab takes if it's all ink. A scan is read once for each of its slabs, so smaller
// ones are slower, but beyond half an A0 sheet at 600 dpi they only wait longer for the output.
const slab_budget = 34 << 20

// Lets the next slab be finished while the end of this one is still being painted.
const slab_slack = 2 << 20

// Each time this much has been written to a file, the disk is told to catch up.
const sync_interval = 16 << 20

type BandCount = Size where it >= 1
type CoreCount = Int where 1 <= it <= 256

// How the work is divided. None of this changes the output.
pub data Sizes {
  band_height: BandHeight,
  max_bands: BandCount,
  slab_budget: Size,
  tile_budget: Size,
  core_count: CoreCount,
}

pub fn Sizes.new(plan: Layout, band_height: BandHeight) -> Sizes {
  require plan.length() > 0

  // Whatever height is asked for, the bands in hand keep to their budget, or are just one line.
  spec lines_held = result.max_bands * result.band_height
  claim lines_held == 1 or lines_held * pbm.line_size(plan.paper.width) <= bands_budget

  line_size = pbm.line_size(plan.paper.width)
  min_lines = min_band_size.ceil_div(line_size)
  max_lines = max(bands_budget / line_size, 1)
  height = min(min(min_lines.round_up(band_height), max_lines), plan.length())
  core_count = min(cores.count(), plan.length().ceil_div(min_lines))
  Sizes {
    band_height: height,
    max_bands: min(max_lines / height, 2 * core_count),
    slab_budget,
    tile_budget: slab_budget + slab_slack,
    core_count,
  }
}

const helper_wanted = tasks.Notify.new()
const band_painted = tasks.Notify.new()

locked port Jobs = Dispatcher { next, finish }

type Dispatcher { schedule: Schedule }

// A core asks for a job after each one that it finishes. If that leaves another, it wakes one
// helper, which may wake the next.
fn Dispatcher.next(edit self, core: Int) -> Job? {
  job = try @schedule.next(core)
  if @schedule.has_helper_job() { helper_wanted.wake_one() }
  job
}

fn Dispatcher.finish(edit self, take done: Done) {
  @schedule.finish(done)
  if @schedule.has_band_to_write() { band_painted.wake_one() }
}

// Saves the roll as `out`, or prints it if that's none.
pub fn write(out: Path?, plan: Layout, drawings: [Drawing], sizes: Sizes) {
  header = pbm.header_text(plan.paper.width, plan.length())
  size = Size.of(i128(plan.length()) * pbm.line_size(plan.paper.width) + header.size)
    else fail io.Error { path: "the roll", reason: :too_large }

  to_turn = patches.cut(plan, sizes.slab_budget)
  jobs = Schedule(plan.length(), sizes.band_height, to_turn, sizes.tile_budget, sizes.max_bands)
  with Jobs = Dispatcher { schedule: jobs } {
    cores.each(sizes.core_count, core => {
      if core != writer {
        return work(plan, drawings, core, _ => {})
      }

      // allow(unused-provider): Scans aren't meant to be read through the output's Disk.
      output.write(out, size, sync_interval, add => {
        add(header)
        work(plan, drawings, core, add)
      })
    })
  }
}

// Does jobs until there are no more. It fails if it's canceled, so that no part of a roll is saved.
fn work(plan: Layout, drawings: [Drawing], core: Int, add: fn([u8]) fails io.Error) {
  wakeup = if core == writer { band_painted } else { helper_wanted }
  var scratch = patches.Scratch {}
  loop {
    :ok(job) = wakeup.wait_for_item(() => Jobs.next(core))
      else fail io.Error { path: "the roll", reason: :canceled }
    match take job {
      :turn(patch) => Jobs.finish(:turned(patch, patch.turn(drawings, edit scratch)))
      :paint(band, spare) => {
        var buffer = spare
        band.paint(plan, drawings, edit buffer.lines, edit scratch.lines)
        Jobs.finish(:painted(band.top, buffer))
      }
      :write(buffer) => {
        add(buffer.lines)
        Jobs.finish(:written(buffer))
      }
      :stop => return
    }
  }
}
