import ./samples { tile_of }

fn drip_beats(code: Str) -> List<Int> { tile_of(code).drip_beats().map(beat => beat + 1) }

expect all_tiles.map(tile => tile.code()).join(" ")
  == "- 2@1 2@2 3@1 3@2 3@3 4@1 4@2 4@3 4@4 6@1 6@2 6@3 6@4 6@5 6@6"

expect drip_beats("-").is_empty()
expect drip_beats("2@2") == [2, 4, 6, 8, 10, 12]
expect drip_beats("3@1") == [1, 4, 7, 10]
expect drip_beats("4@3") == [3, 7, 11]
expect drip_beats("6@6") == [6, 12]

expect Tile.parse(each("5@1", "3@4", "2@0", "")) is none
expect Tile.parse("4@3")?.describe() == "every 4 from beat 3"
