// Asks for memory that's about to be needed, so that its cache misses overlap. None of this changes
// an answer.

part of tournament

// A tournament with fewer levels fits in a processor's own cache.
inline fn Tournament.is_large(self) -> Bool { @final_level > 2 }

// Fetches what it takes to play a position's block, and the contest above that.
inline fn Tournament.prefetch_path(self, position: Int) {
  proved require 0 <= position < @size()

  index = position >> lane_bits
  proof {
    has_entry(self, position)
    is_placed(self, Node { level: 0, index })
    unfold is_laid_out(@size(), @results.size, @level_starts, @final_level)
  }

  // Four entries fill a cache line.
  for entry in 0..width by 4 { @entries.prefetch(index * width + entry) }
  @results[index >> lane_bits].prefetch_lane(index & (width - 1))
  @results[index >> lane_bits].prefetch_rows()
}
