// The columns of one row's bubbles, in 16 bytes. Each kept decision has one, since a form can take
// more memory than the largest sheet, and every sheet may have been read with a different one.
import ./form { is_row }
import ./grid { Span }

// There's a bit for each column where a bubble starts, and one for each where a bubble ends.
pub data Outline { starts: u64, ends: u64 }

pub spec fn Outline.traces(self, bubbles: [Span]) -> Bool {
  has_bits_of(@starts, bubbles.map(each => each.start))
    and has_bits_of(@ends, bubbles.map(each => each.end))
}

spec fn has_bits_of(mask: u64, places: [Size]) -> Bool {
  every bit in 0..64 { has_bit(mask, bit) == places.has(bit) }
}

pub fn Outline.new(bubbles: [Span]) -> Outline {
  proved require is_row(bubbles)
  claim result.traces(bubbles)

  var starts = u64(0), ends = u64(0)
  for at, columns in bubbles {
    invariant Outline { starts, ends }.traces(bubbles[..at])

    starts |= u64(1) << columns.start
    ends |= u64(1) << columns.end
  }

  Outline { starts, ends }
}

pub fn Outline.matches(self, bubbles: [Span]) -> Bool {
  proved require is_row(bubbles)
  claim result == @traces(bubbles)

  self == Outline(bubbles)
}

// No two rows of bubbles have the same outline.
pub proof fn traces_one_row(outline: Outline, one: [Span], other: [Span]) {
  require is_row(one) and is_row(other)
  require outline.traces(one) and outline.traces(other)
  claim one == other

  same_places(outline.starts, one.map(each => each.start), other.map(each => each.start))
  same_places(outline.ends, one.map(each => each.end), other.map(each => each.end))
}

proof fn same_places(mask: u64, one: [Size], other: [Size]) {
  require has_bits_of(mask, one) and has_bits_of(mask, other)
  require one.all(place => place < 64) and other.all(place => place < 64)
  require one.strictly_sorted((a, b) => a < b) and other.strictly_sorted((a, b) => a < b)
  claim one == other

  prove every place in one { has_bit(mask, place) and other.has(place) }
  prove every place in other { has_bit(mask, place) and one.has(place) }

  // Two rising lists with the same members are the same list.
  same_members_sorted(one, other, (a, b) => a < b)
}
