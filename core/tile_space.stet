// The free entries between the tiles (tiles.stet), which let one grow without moving the others.

part of sums

const free_position = 0xffff  // The tile before an entry with this position may grow into it.

// The entry after a tile's last is free.
spec fn Array.has_space_after(self, number: Int) -> Bool {
  require 0 <= number < @tiles.size

  end = @tiles[number].end()
  @starts[level_count] + entry_size * end < @bytes.size and is_clear(@tiles, number, end, end + 1)
}

fn Array.can_grow(self, tile_number: Size) -> Bool {
  proved require @is_laid_out(), @are_tiles_ordered(), tile_number < @tiles.size
  claim if result { @has_space_after(tile_number) }

  tile = @tiles[tile_number]
  tile.count() > 0 and @bytes.le16(@entry_offset(tile.start() + tile.count())) == free_position
}

// How many entries the array has, with the free ones.
fn Array.entry_room(self) -> Size {
  proved require 0 <= @starts[level_count] <= @bytes.size

  (@bytes.size - @entry_offset(0)) / entry_size
}

// A tile gets free entries in proportion to its size, so that it seldom has to move.
fn spare_entries(count: Size) -> Size { count / 8 }

// This many more let a small tile take a write and the nodes above it without moving again.
const extra_entries = 4

// Moves a tile to the end of the array, unless it's there already, and puts free entries after it.
fn Array.make_room_in(edit self, tile_number: Size) {
  proved require @is_laid_out(), tile_number < @tiles.size
  claim @differs_only_in_tile(old self, -1) and @has_space_after(tile_number)

  // Closing the gaps visits every tile and entry, so it waits until enough are free to pay for
  // that.
  if @entry_room() - @entry_count > (@entry_count + @tiles.size) / 3 + tile_positions {
    @close_gaps()
  }

  spec closed = self
  proof tile_is_inside(self, tile_number)
  tile = @tiles[tile_number]
  if tile.start() + tile.count() != @entry_room() {
    (from, to, size) = (@entry_offset(tile.start()), @bytes.size, entry_size * tile.count())
    @tiles[tile_number] = Tile.of(@entry_room(), tile.count())
    @bytes.grow_by(size, 0)
    @bytes.copy_items(from, to, size)
    @bytes[from..from + size].fill(0xff)
  }

  @bytes.grow_by(entry_size * (spare_entries(tile.count()) + extra_entries), 0xff)
  proof moved_tile_to_end(closed, self, tile_number)
}

fn Array.close_gaps(edit self) {
  proved require @is_laid_out()
  claim @differs_only_in_tile(old self, -1)

  var entries = List<u8>()
  entries.reserve_exact(entry_size * (@entry_count + spare_entries(@entry_count)))
  for number in 0..@tiles.size {
    invariant @entry_count == @tiles.sum(tile => tile.count())
    invariant entries.size % entry_size == 0
      and are_packed(@tiles[..number], entries.size / entry_size)
    invariant every done in 0..number {
      @tiles[done].end() <= entries.size / entry_size
        and span(entries, entry_size * @tiles[done].start(), entry_size * @tiles[done].count())
          == (old self).tile(done)
    }

    proof tile_is_inside(old self, number)
    tile = @tiles[number]
    start = if tile.count() == 0 { 0 } else { entries.size / entry_size }
    entries.extend(@bytes[@entry_offset(tile.start())..@entry_offset(tile.start() + tile.count())])
    entries.grow_by(entry_size * spare_entries(tile.count()), 0xff)
    @tiles[number] = Tile.of(start, tile.count())
  }

  @bytes.truncate(@entry_offset(0))
  @bytes.extend(entries)
}
