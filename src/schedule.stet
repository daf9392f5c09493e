// Decides what each core does next, so that the bands come out in order and memory stays bounded.
//
// Patches are turned as far ahead as their budget allows. A tile is dropped with the last band that
// it reaches into, which makes room for the next slab's, so about one slab is held at a time.
import ./bands { Band, BandHeight }
import ./patches { Patch }
import ./tiles { Tile }

// The core that writes every band. It helps with the other jobs while it has none to write.
pub const writer = 0

// A band's lines, and the last core to paint in them, whose cache they're likely to be in.
pub data Buffer { lines: List<u8> = [], core: Int? = none }

pub type Job = turn(Patch) | paint(Band, Buffer) | write(Buffer) | stop

pub type Done = turned(Patch, List<Frozen<Tile>>) | painted(top: Size, Buffer) | written(Buffer)

pub type Schedule {
  length: Size,
  band_height: BandHeight,
  patches: List<Patch>,
  next_patch: Size = 0,
  // The first lines of the patches that are being turned.
  turning: List<Size> = [],
  // The bytes that more tiles may take. It's below 0 if one band needs more than the budget.
  tile_room: Int,
  // The tiles of each band that hasn't been started, by the band's first line.
  tiles: Map<Size, List<Frozen<Tile>>> = Map(),
  spare_buffers: List<Buffer>,
  next_to_paint: Size = 0,
  painted: Map<Size, Buffer> = Map(),
  next_to_write: Size = 0,
}

// The patches have to be in order from the top. At most `max_bands` bands are held at once.
pub fn Schedule.new(
  length: Size,
  band_height: BandHeight,
  take patches: List<Patch>,
  tile_budget: Size,
  max_bands: Size,
) -> Schedule {
  require max_bands > 0

  spare_buffers = List.filled(max_bands, Buffer {})
  Schedule { length, band_height, patches, tile_room: tile_budget, spare_buffers }
}

// Returns none if there's nothing to do until another job is done. The writer is told to stop only
// after it has been given every band.
pub fn Schedule.next(edit self, core: Int) -> Job? {
  if core == writer and @painted.swap_remove(@next_to_write) is some(buffer) {
    @next_to_write = @band_end(@next_to_write)
    return :write(buffer)
  }

  if @can_turn() { return :turn(@start_patch()) }
  if @can_paint() { return :paint(@start_band(), @take_buffer(core)) }

  reached = if core == writer { @next_to_write } else { @next_to_paint }
  if reached == @length { :stop } else { none }
}

pub fn Schedule.finish(edit self, take done: Done) {
  match take done {
    :turned(patch, tiles) => @add_tiles(patch, tiles)
    :painted(top, buffer) => @painted[top] = buffer
    :written(buffer) => @spare_buffers.push(buffer)
  }
}

// Whether `next` has a job for a core that isn't the writer.
pub fn Schedule.has_helper_job(self) -> Bool {
  @can_turn() or @can_paint() or @next_to_paint == @length
}

pub fn Schedule.has_band_to_write(self) -> Bool { @painted.has(@next_to_write) }

fn Schedule.band_end(self, top: Size) -> Size { top + min(@band_height, @length - top) }

// Whether the next band can't be painted without a patch that starts at this line.
fn Schedule.is_needed(self, top: Size) -> Bool { top < @band_end(@next_to_paint) }

fn Schedule.can_turn(self) -> Bool {
  @patches.get(@next_patch) is some(patch)
    and (patch.memory() <= @tile_room or @is_needed(patch.top))
}

fn Schedule.can_paint(self) -> Bool {
  @next_to_paint < @length
    and not @spare_buffers.is_empty()
    and not @turning.any(top => @is_needed(top))
    and not (@patches.get(@next_patch) is some(patch) and @is_needed(patch.top))
}

fn Schedule.start_patch(edit self) -> Patch {
  patch = @patches[@next_patch]
  @next_patch += 1
  @turning.push(patch.top)
  @tile_room -= patch.memory()
  patch
}

fn Schedule.add_tiles(edit self, patch: Patch, tiles: [Frozen<Tile>]) {
  _ = @turning.swap_remove(@turning.find(patch.top) else panic("the patch was started"))
  for tile in tiles {
    for top in tile.top - tile.top % @band_height..tile.bottom by @band_height {
      @tiles.get_or_insert(top, []).push(tile)
    }
  }
}

fn Schedule.start_band(edit self) -> Band {
  (top, bottom) = (@next_to_paint, @band_end(@next_to_paint))
  @next_to_paint = bottom
  tiles = @tiles.swap_remove(top) else []
  for tile in tiles {
    if tile.bottom <= bottom { @tile_room += tile.memory() }
  }

  Band { top, bottom, tiles }
}

fn Schedule.take_buffer(edit self, core: Int) -> Buffer {
  at = @spare_buffers.find_last_where(buffer => buffer.core == core) else 0
  var buffer = @spare_buffers.remove(at)
  buffer.core = core
  buffer
}
