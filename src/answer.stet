// What a row says. Rows and bubbles count from 0 in all of the code, and only `protocol` and
// `reply` know that callers number rows from 1 and give bubbles letters.

// One item of `answers=`. Only a person can make a row void.
pub type Answer = choice(Size) | blank | void | ambiguous

// What a person says of a row that was read as ambiguous. It's a type of its own, so that it can't
// pass for the machine's answer. It's also small, since every sheet reserves room for one in each
// row.
pub type Decision = choice(u8) | blank | void

pub table Decision.answer(self) -> Answer {
  :choice(bubble) => :choice(bubble)
  :blank          => :blank
  :void           => :void
}
