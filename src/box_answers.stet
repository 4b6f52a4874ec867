// How the remix box answers Enter and x.
import ./app { App }
import ./puzzle { Puzzle, RemixNumber, last_remix_number }
import ./remix_box { RemixBox, Reply, Typed }

// Opens the remix that she asked for, refuses it, or leaves the box waiting for a verdict.
pub fn enter(edit app: App, typed: Typed?) {
  number = if typed is some(digits) {
    RemixNumber.of(digits)
      else return refuse(edit app, "Lists are numbered from 1 to {last_remix_number}.")
  } else {
    next_candidate(app) else return refuse(
      edit app,
      "You asked for a new fair remix, but none is left after this one.",
    )
  }

  puzzle = Puzzle { stage: app.puzzle.stage, remix: number }
  match app.verdicts.get(puzzle) {
    none => app.dialog = :remix_box(RemixBox { typed, awaited: puzzle })
    some(:unfair(unfair)) => refuse(edit app, "#{number} is unfair: {unfair.reason()}.")
    some(:fair(_)) => {
      app.open_remix(puzzle)
      app.dialog = none
    }
  }
}

// The next remix that isn't on her list, and that isn't known to be unfair.
fn next_candidate(app: App) -> RemixNumber? {
  kept = Set.of(app.kept_remixes())
  for number in (app.puzzle.remix else 0) + 1..=last_remix_number {
    verdict = app.verdicts.get(Puzzle { stage: app.puzzle.stage, remix: number })
    if not kept.has(number) and verdict is not some(:unfair(_)) { return number }
  }

  none
}

fn refuse(edit app: App, refusal: Str) {
  app.dialog = :remix_box(RemixBox { reply: :refusal(refusal) })
}

pub fn take_off(edit app: App, typed: Typed) -> Reply {
  number = app.kept_remixes().first_where(kept => kept == typed)
    else return :refusal("#{typed} isn't on your list.")
  app.take_off(number)
  :taken_off(number)
}
