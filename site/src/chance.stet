// What a tile's options say about one beat.
import ./rhythm { Beat, Tile }

pub type Chance = must_drip | may_drip | cannot_drip

// A tile with no options can't drip, so nothing is ever concluded from its having to.
pub fn Chance.among(options: [Tile], beat: Beat) -> Chance {
  spec some_drip = any tile in options { tile.drips_on(beat) }
  claim (result == :cannot_drip) == not some_drip
  claim (result == :must_drip) == (some_drip and every tile in options { tile.drips_on(beat) })

  if not options.any(tile => tile.drips_on(beat)) { return :cannot_drip }
  if options.all(tile => tile.drips_on(beat)) { :must_drip } else { :may_drip }
}
