// Tells marks from erasures, and decides what one row of bubbles says.
import ./answer { Answer }
import ./grid { Darkness, max_faint, min_dark }

pub const max_clean = 1  // Up to this is the grain of the paper, and isn't reported as an erasure.

// The cells that one bubble covers.
pub type Bubble = List<Darkness>

type Shade = clean | erased | doubtful | marked

pub data Row { answer: Answer, erasures: List<Size> }

// These three are for claims. They spell out README.md's numbers, so that the code's are checked.
pub spec fn is_solid(bubble: [Darkness]) -> Bool {
  bubble.size > 0 and bubble.sum() >= 6 * bubble.size
}

pub spec fn is_faint(bubble: [Darkness]) -> Bool {
  every cell in bubble { cell <= 3 }
}

pub spec fn is_erasure(bubble: [Darkness]) -> Bool {
  is_faint(bubble) and any cell in bubble { cell >= 2 }
}

// A mark is judged by its average, but an erasure by its darkest cell. Otherwise a thin, dark tick
// in a large bubble would average out to nothing.
fn shade_of(bubble: [Darkness]) -> Shade {
  claim (result is :marked) == is_solid(bubble)
  claim (result is :clean | :erased) == is_faint(bubble)
  claim (result is :erased) == is_erasure(bubble)

  if bubble.all(cell => cell <= max_clean) { return :clean }
  if bubble.all(cell => cell <= max_faint) { return :erased }
  if bubble.sum(cell => Int(cell)) >= min_dark * bubble.size { :marked } else { :doubtful }
}

// Whether a bubble is a mark or is doubtful.
pub fn has_pencil(bubble: [Darkness]) -> Bool {
  claim result == not is_faint(bubble)

  shade_of(bubble) is :marked | :doubtful
}

fn answer_for(shades: [Shade]) -> Answer {
  var answer = Answer.blank
  for at, shade in shades {
    match shade {
      :clean | :erased => {}
      :marked if answer is :blank => answer = :choice(at)
      :marked | :doubtful => return :ambiguous
    }
  }

  answer
}

pub spec fn is_only_mark(bubbles: [Bubble], chosen: Int) -> Bool {
  0 <= chosen < bubbles.size
    and is_solid(bubbles[chosen])
    and every other in 0..bubbles.size { other == chosen or is_faint(bubbles[other]) }
}

// A row has an answer exactly when one bubble is solid and the rest are faint, and is blank exactly
// when all are faint. Any other row is ambiguous.
pub spec fn is_right_answer(answer: Answer, bubbles: [Bubble]) -> Bool {
  match answer {
    :choice(chosen) => is_only_mark(bubbles, chosen)
    :blank => every bubble in bubbles { is_faint(bubble) }
    :void => false
    :ambiguous => (any bubble in bubbles { not is_faint(bubble) })
      and every chosen in 0..bubbles.size { not is_only_mark(bubbles, chosen) }
  }
}

pub spec fn erasures_in(bubbles: [Bubble]) -> [Int] {
  range_list(0, bubbles.size).filter(at => is_erasure(bubbles[at]))
}

pub fn read_row(bubbles: [Bubble]) -> Row {
  claim is_right_answer(result.answer, bubbles)
  claim result.erasures == erasures_in(bubbles)

  // The harm: a candidate is given an answer where they left nothing dark, or a bubble where they
  // did is passed over without anyone being told.
  claim if result.answer is :choice(chosen) {
    any cell in bubbles[chosen] { cell >= 6 }
  }

  claim every at, bubble in bubbles {
    if bubble.any(cell => cell >= 4) { result.answer is :ambiguous or result.answer == :choice(at) }
  }

  shades = bubbles.map(bubble => shade_of(bubble))
  var erasures = List<Size>()
  for at, shade in shades {
    if shade is :erased { erasures.push(at) }
  }

  Row { answer: answer_for(shades), erasures }
}
