// How small a file may be, given the sizes of the recent ones.

pub type Percent = Int where 0 <= it <= 100

pub data SizeRule { min_bytes: Size, min_percent: Percent }

// A week of daily files, so that one odd day doesn't move the median.
pub const recent_count = 7

// Returns the fewest bytes that a file may have. `others` has the sizes that it's compared with,
// oldest first.
pub fn SizeRule.minimum(self, others: [Size]) -> Size {
  // With a minimum of one byte, an empty file never passes, whatever came before it.
  claim result >= @min_bytes

  // A file that's as large as all the others is never too small for their sake.
  claim result == @min_bytes or any size in others { result <= size }

  // Otherwise it's the percentage of the last seven sizes' median, rounded up.
  spec recent = others[max(others.size - 7, 0)..]
  claim if others.is_empty() {
    result == @min_bytes
  } else {
    any middle in recent {
      is_median(middle, recent) and result == max(@min_bytes, (middle * @min_percent + 99) / 100)
    }
  }

  usual = median(others.last_items(recent_count)) else return @min_bytes
  max(@min_bytes, (usual * @min_percent).ceil_div(100))
}

// Of two middle sizes it returns the lower, so that one huge file can't condemn the next.
fn median(sizes: [Size]) -> Size? {
  claim (result is none) == sizes.is_empty()
  claim if result is some(middle) { sizes.has(middle) and is_median(middle, sizes) }

  if sizes.is_empty() { none } else { sizes.sorted()[(sizes.size - 1) / 2] }
}

// Fewer than half of the sizes are below it, and at least half are no larger.
spec fn is_median(middle: Int, sizes: [Size]) -> Bool {
  2 * sizes.count(size => size < middle) < sizes.size <= 2 * sizes.count(size => size <= middle)
}
