// The state of the box in which she opens a remix of the stage on screen, or takes one off her
// list. The files whose names begin with box_ have its keys, answers, searches and layout.
import ./puzzle { RemixNumber, Puzzle, last_remix_number }

pub type Typed = Int where 0 <= it <= last_remix_number

// Why Enter or x did nothing, or else which remix x took off her list.
pub type Reply = refusal(Text) | taken_off(RemixNumber)

pub data RemixBox {
  typed: Typed? = none,
  reply: Reply? = none,
  // After Enter, the remix that has to be judged before there's an answer.
  awaited: Puzzle? = none,
}

// Leading zeros take no room, and a sixth digit is ignored.
pub fn RemixBox.type_digit(edit self, digit: Int) {
  if Typed.of((@typed else 0) * 10 + digit) is some(longer) { @typed = longer }
}

pub fn RemixBox.rub_out(edit self) {
  @typed = if @typed is some(number) and number >= 10 { number / 10 } else { none }
}

// In both of these, `kept` is in order. They stop at its ends.
pub fn RemixBox.pick_next(edit self, kept: [RemixNumber]) {
  last = kept.last() else return
  @typed = kept.first_where(number => number > (@typed else 0)) else last
}

pub fn RemixBox.pick_previous(edit self, kept: [RemixNumber]) {
  first = kept.first() else return
  @typed = kept.last_where(number => number < (@typed else last_remix_number + 1)) else first
}
