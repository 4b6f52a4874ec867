// The state of the box in which she chooses a remix.
import ./puzzle { ListNumber, Puzzle, last_list }

pub type Typed = Int where 0 <= it <= last_list

// Why Enter or x did nothing, or else which remix x took off her list.
pub type Reply = refusal(Text) | taken_off(ListNumber)

pub data Chooser {
  typed: Typed? = none,
  reply: Reply? = none,
  // After Enter, the remix that has to be judged before there's an answer.
  awaited: Puzzle? = none,
}

// Leading zeros take no room, and a sixth digit is ignored.
pub fn Chooser.type_digit(edit self, digit: Int) {
  if Typed.of((@typed else 0) * 10 + digit) is some(longer) { @typed = longer }
}

pub fn Chooser.rub_out(edit self) {
  @typed = if @typed is some(number) and number >= 10 { number / 10 } else { none }
}

// In both of these, `listed` is in order. They stop at its ends.
pub fn Chooser.pick_next(edit self, listed: [ListNumber]) {
  last = listed.last() else return
  @typed = listed.first_where(list => list > (@typed else 0)) else last
}

pub fn Chooser.pick_previous(edit self, listed: [ListNumber]) {
  first = listed.first() else return
  @typed = listed.last_where(list => list < (@typed else last_list + 1)) else first
}
