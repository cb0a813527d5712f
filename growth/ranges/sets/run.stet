// Evenly spaced blocks of numbers, such as 0 to 2, 10 to 12 and 20 to 22.

// The blocks begin a `stride` apart, from `first` to `last`, and each ends `width` after it begins.
// A single block always has a stride of 0, so equal runs are written in the same way.
pub data Run { first: i128, last: i128, stride: i128, width: i128 }
  where (stride == 0) == (first == last)

pub fn block(first: i128, width: i128) -> Run { Run { first, last: first, stride: 0, width } }

// The stride is dropped if there's only one block.
pub fn Run.new(first: i128, last: i128, stride: i128, width: i128) -> Run {
  Run { first, last, stride: if first == last { 0 } else { stride }, width }
}

pub fn Run.is_single(self) -> Bool { @stride == 0 }

pub fn Run.end(self) -> i128 { @last + @width }

pub fn Run.block_count(self) -> i128 {
  if @is_single() { 1 } else { (@last - @first) / @stride + 1 }
}

pub fn Run.shifted(self, distance: i128) -> Run {
  Run { ..self, first: @first + distance, last: @last + distance }
}

// Makes one block of them all, unless the step from each to the next is longer than `longest_step`.
pub fn Run.filled(self, longest_step: i128) -> Run {
  has_gaps = not @is_single() and @stride - @width > longest_step
  if has_gaps { self } else { block(@first, @end() - @first) }
}

// The blocks that end at `least` or later.
pub fn Run.from(self, least: i128) -> Run? {
  if @end() < least { return none }
  short_by = least - @first - @width
  if short_by <= 0 { return self }

  // Dividing an i128 is slow, and the next block usually does.
  strides = if short_by <= @stride { 1 } else { (short_by - 1) / @stride + 1 }
  Run.new(@first + strides * @stride, @last, @stride, @width)
}

// The blocks that begin at `most` or earlier.
pub fn Run.up_to(self, most: i128) -> Run? {
  if @first > most { return none }
  if @last <= most { return self }
  Run.new(@first, most - (most - @first) % @stride, @stride, @width)
}

pub fn Run.first_from(self, least: i128) -> i128? { max((try @from(least)).first, least) }

pub fn Run.last_up_to(self, most: i128) -> i128? { min((try @up_to(most)).end(), most) }

// Calls `add` with some runs, which may overlap, that have each number of this one plus each of the
// other. Steps of up to `longest_step` may be filled in.
pub fn Run.each_sum(self, other: Run, longest_step: i128, add: fn(Run)) {
  (fine, coarse) = if @stride <= other.stride { (self, other) } else { (other, self) }
  first = @first + other.first
  width = @width + other.width
  if fine.stride == coarse.stride {
    add(Run { first, last: @last + other.last, stride: @stride, width }.filled(longest_step))
  } else if fine.stride - width <= longest_step {
    // The finer run's blocks close up, and only the other's can stay apart.
    last = fine.first + coarse.last
    wide = Run { first, last, stride: coarse.stride, width: width + fine.last - fine.first }
    add(wide.filled(longest_step))
  } else {
    (copied, spread) = if fine.copies_for(coarse) <= coarse.copies_for(fine) {
      (fine, coarse)
    } else {
      (coarse, fine)
    }

    // Copies that are this far apart make one longer run.
    period = copied.copies_for(spread) * spread.stride
    var offset = spread.first
    while offset < spread.first + period {
      last = copied.last + spread.last - (spread.last - offset) % period
      add(Run { first: copied.first + offset, last, stride: copied.stride, width })
      offset += spread.stride
    }
  }
}

// A sum has a copy of this run for each block of the other. But the two strides have a common
// multiple, and if this run is that long, copies that are that far apart make one longer run.
fn Run.copies_for(self, other: Run) -> i128 {
  common = gcd(@stride, other.stride)
  if @block_count() < other.stride / common { return other.block_count() }
  min(@stride / common, other.block_count())
}

pub fn gcd(a: i128, b: i128) -> i128 {
  var larger = a.abs(), smaller = b.abs()
  while smaller != 0 { (larger, smaller) = (smaller, larger % smaller) }
  larger
}
