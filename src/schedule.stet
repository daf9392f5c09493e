// Decides what each core does next, so that the bands come out in order and memory stays bounded.
//
// Patches are turned as far ahead as their budget allows. A tile is dropped with the last band that
// it reaches into, which makes room for the next slab's, so about one slab is held at a time.
import ./bands { Band, BandHeight }
import ./layout { Layout }
import ./patches { Patch }
import ./printed { Files }
import ./scans { Drawing }
import ./tiles { Tile, have_dot }

// The core that writes every band. It helps with the other jobs while it has none to write.
pub const writer = 0

// A band's lines, and the last core to paint in them, whose cache they're likely to be in.
pub data Buffer { lines: List<u8> = [], core: Int? = none }

pub type Job = turn(Patch) | paint(Band, Buffer) | write(Buffer) | stop

pub type Done = turned(Patch, List<Frozen<Tile>>) | painted(top: Size, Buffer) | written(Buffer)

pub type Schedule {
  length: Size,
  band_height: BandHeight,
  patches: List<Patch>,
  next_patch: Size = 0,
  // The patches that are being turned.
  turning: List<Patch> = [],
  // The bytes that more tiles may take. It's below 0 if one band needs more than the budget.
  tile_room: Int,
  // The tiles of each band that hasn't been started, by the band's first line.
  tiles: Map<Size, List<Frozen<Tile>>> = Map(),
  spare_buffers: List<Buffer>,
  next_to_paint: Size = 0,
  painted: Map<Size, Buffer> = Map(),
  next_to_write: Size = 0,
  // All of the patches and tiles that have been handed back.
  turned: ProofOnly<List<Patch>> = proof_only([]),
  turned_tiles: ProofOnly<List<Frozen<Tile>>> = proof_only([]),
}
  claim patches.are_in_order(@patches) and @next_patch <= @patches.size
  claim @next_to_paint <= @length and @next_to_write <= @length
  claim @next_to_paint % @band_height == 0 or @next_to_paint == @length
  // No patch is forgotten, and no band has been started that needs one that's still to come.
  claim every i in 0..@next_patch { @turning.has(@patches[i]) or @turned.has(@patches[i]) }
  claim every i in @next_patch..@patches.size { @patches[i].top >= @next_to_paint }
  claim every patch in @turning { patch.top >= @next_to_paint and @patches.has(patch) }
  claim every patch in @turned { @patches.has(patch) }
  claim every method {
    @patches == old @patches and @length == old @length and @band_height == old @band_height
  }
  // No tile is dropped until every band that it reaches into has it.
  claim every x: Int, y: Int {
    if @next_to_paint <= y < @length {
      have_dot(@tiles.get(y - y % @band_height) else [], x, y) == have_dot(@turned_tiles, x, y)
    }
  }

// At most `max_bands` bands are held at once.
pub fn Schedule.new(
  length: Size,
  band_height: BandHeight,
  take to_turn: List<Patch>,
  tile_budget: Size,
  max_bands: Size,
) -> Schedule {
  require max_bands > 0
  proved require patches.are_in_order(to_turn)
  claim result.length == length and result.patches == to_turn
  claim result.next_to_paint == 0 and result.next_to_write == 0 and result.painted.is_empty()
  claim result.band_height == band_height
    and result.turned.is_empty()
    and result.turned_tiles.is_empty()

  spare_buffers = List.filled(max_bands, Buffer {})
  Schedule { length, band_height, patches: to_turn, tile_room: tile_budget, spare_buffers }
}

// Returns none if there's nothing to do until another job is done. The writer is told to stop only
// after it has been given every band.
pub fn Schedule.next(edit self, core: Int) -> Job? {
  spec unpainted = old @next_to_paint
  spec unwritten = old @next_to_write

  // Each band to write is the one that was painted for the first line that's still unwritten.
  claim if result is some(:write(buffer)) {
    core == writer
      and (old @painted).get(unwritten) == buffer
      and not @painted.has(unwritten)
      and @next_to_write == min(unwritten + @band_height, @length)
  } else {
    @next_to_write == unwritten and identical(@painted, old @painted)
  }

  claim if result is some(:stop) and core == writer { @next_to_write == @length }

  // Each band to paint starts where the last one ended, and ends where it will when it's written.
  claim if result is some(:paint(band, _)) {
    unpainted == band.top < band.bottom == @next_to_paint
      and band.bottom == min(unpainted + @band_height, @length)
  } else {
    @next_to_paint == unpainted
  }

  claim if result is some(:paint(band, _)) { @has_filled(band) }
  claim @turned == old @turned and @turned_tiles == old @turned_tiles

  if core == writer and @painted.swap_remove(@next_to_write) is some(buffer) {
    @next_to_write = @band_end(@next_to_write)
    return :write(buffer)
  }

  if @can_turn() { return :turn(@start_patch()) }
  if @can_paint() { return :paint(@start_band(), @take_buffer(core)) }

  reached = if core == writer { @next_to_write } else { @next_to_paint }
  if reached == @length { :stop } else { none }
}

// Whether every patch that could reach the band is back, and the band has all of their dots there.
spec fn Schedule.has_filled(self, band: Band) -> Bool {
  (every patch in @patches { patch.top >= band.bottom or @turned.has(patch) })
    and every x: Int, y: Int {
      if band.top <= y < band.bottom { have_dot(band.tiles, x, y) == have_dot(@turned_tiles, x, y) }
    }
}

pub fn Schedule.finish(edit self, take done: Done) {
  claim @next_to_paint == old @next_to_paint and @next_to_write == old @next_to_write
  claim if done is :turned(patch, tiles) {
    @turned == old @turned + [patch] and @turned_tiles == old @turned_tiles + tiles
  } else {
    @turned == old @turned and @turned_tiles == old @turned_tiles
  }

  claim every line: Size {
    @painted.get(line)
      == if done is :painted(top, buffer) and top == line {
        buffer
      } else {
        (old @painted).get(line)
      }
  }

  match take done {
    :turned(patch, tiles) => @add_tiles(patch, tiles)
    :painted(top, buffer) => @painted[top] = buffer
    :written(buffer) => @spare_buffers.push(buffer)
  }
}

// Whether `next` has a job for a core that isn't the writer.
pub fn Schedule.has_helper_job(self) -> Bool {
  @can_turn() or @can_paint() or @next_to_paint == @length
}

pub fn Schedule.has_band_to_write(self) -> Bool { @painted.has(@next_to_write) }

fn Schedule.band_end(self, top: Size) -> Size { top + min(@band_height, @length - top) }

// Whether the next band can't be painted without a patch that starts at this line.
fn Schedule.is_needed(self, top: Size) -> Bool { top < @band_end(@next_to_paint) }

fn Schedule.can_turn(self) -> Bool {
  @patches.get(@next_patch) is some(patch)
    and (patch.memory() <= @tile_room or @is_needed(patch.top))
}

fn Schedule.can_paint(self) -> Bool {
  @next_to_paint < @length
    and not @spare_buffers.is_empty()
    and not @turning.any(patch => @is_needed(patch.top))
    and not (@patches.get(@next_patch) is some(patch) and @is_needed(patch.top))
}

fn Schedule.start_patch(edit self) -> Patch {
  patch = @patches[@next_patch]
  @next_patch += 1
  @turning.push(patch)
  @tile_room -= patch.memory()
  patch
}

fn Schedule.add_tiles(edit self, patch: Patch, tiles: [Frozen<Tile>]) {
  _ = @turning.swap_remove(@turning.find(patch) else panic("the patch was started"))
  for index, tile in tiles {
    invariant every x: Int, y: Int {
      if @next_to_paint <= y < @length {
        have_dot(@tiles.get(y - y % @band_height) else [], x, y)
          == (have_dot(@turned_tiles, x, y) or have_dot(tiles[..index], x, y))
      }
    }

    give_to_bands(tile, @band_height, edit @tiles)
  }

  @turned = proof_only(@turned + [patch])
  @turned_tiles = proof_only(@turned_tiles + tiles)
}

// Adds the tile to the list of each band that it reaches into.
fn give_to_bands(
  tile: Frozen<Tile>,
  height: BandHeight,
  edit by_band: Map<Size, List<Frozen<Tile>>>,
) {
  claim every x: Int, y: Size {
    top = y - y % height
    have_dot(by_band.get(top) else [], x, y)
      == (have_dot((old by_band).get(top) else [], x, y) or tile.is_black(x, y))
  }

  for band in tile.top / height..tile.bottom.ceil_div(height) {
    invariant every x: Int, y: Size {
      top = y - y % height
      have_dot(by_band.get(top) else [], x, y)
        == (have_dot((old by_band).get(top) else [], x, y)
          or (y / height < band and tile.is_black(x, y)))
    }

    by_band.get_or_insert(band * height, []).push(tile)
  }
}

fn Schedule.start_band(edit self) -> Band {
  proved require @can_paint()

  (top, bottom) = (@next_to_paint, @band_end(@next_to_paint))
  @next_to_paint = bottom
  tiles = @tiles.swap_remove(top) else []
  for tile in tiles {
    if tile.bottom <= bottom { @tile_room += tile.memory() }
  }

  Band { top, bottom, tiles }
}

fn Schedule.take_buffer(edit self, core: Int) -> Buffer {
  at = @spare_buffers.find_last_where(buffer => buffer.core == core) else 0
  var buffer = @spare_buffers.remove(at)
  buffer.core = core
  buffer
}

// This joins the claims of `patches.cut`, `Patch.turn` and `next` to the one of `Band.paint`. It
// supposes that each core hands back a patch with the tiles that it turned from that patch.
pub proof fn bands_have_their_tiles(
  schedule: Schedule,
  band: Band,
  plan: Layout,
  drawings: [Drawing],
  files: Files,
) {
  require patches.are_cut_from(schedule.patches, plan), schedule.has_filled(band)
  require every x: Int, y: Int {
    have_dot(schedule.turned_tiles, x, y)
      == any patch in schedule.turned { patch.is_ink(drawings, files, x, y) }
  }

  claim band.has_its_tiles(plan, drawings, files)

  prove every x: Int, y: Int {
    if band.top <= y < band.bottom {
      have_dot(band.tiles, x, y) == printed.is_turned_ink(plan, drawings, files, x, y)
    }
  } by {
    patches.have_the_turned_ink(schedule.patches, plan, drawings, files, x, y)
  }
}
