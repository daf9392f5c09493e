// Writes the roll, a band at a time.
import ./bands { Band, BandHeight }
import ./layout { Layout }
import ./patches { Tile }
import ./pbm
import ./scans { Drawing }

// Passes `add` a PBM header, and then each band.
pub fn write<E>(
  plan: Layout,
  drawings: [Drawing],
  band_height: BandHeight,
  slab_budget: Size,
  add: fn([u8]) fails E,
) {
  add(pbm.header_text(plan.paper.width, plan.length()))

  to_turn = patches.cut(plan, slab_budget)
  var next = 0, held = List<Frozen<Tile>>(), lines = List<u8>(), scratch = List<u8>()
  for top in 0..plan.length() by band_height {
    bottom = top + min(band_height, plan.length() - top)
    while to_turn.get(next) is some(patch) and patch.top < bottom {
      drawings[patch.drawing].scan.with_raster(raster => {
        for tile in take patch.turn(raster, edit scratch) { held.push(Frozen.of(tile)) }
      })

      next += 1
    }

    band = Band { top, bottom, tiles: held.filter(tile => tile.top < bottom) }
    band.paint(plan, drawings, edit lines, edit scratch)
    held.retain(tile => tile.bottom() > bottom)
    add(lines)
  }
}
