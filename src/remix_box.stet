// The box that opens a remix of the stage on screen: its keys, its answers and its layout.
import extra/term_ui as ui
import extra/tui { Event }
import ./app { App }
import ./chooser { Chooser }
import ./look
import ./puzzle { RemixNumber, Puzzle, last_remix_number }
import ./remix
import ./stages { stages }

// The screen stands still during a search, so this leaves it time to say why first.
const search_delay = 10ms

const max_rows = 7

pub fn awaited(app: App) -> Puzzle? {
  if app.dialog is some(:remix_box(chooser)) { chooser.awaited } else { none }
}

// A key that's typed ahead of an answer waits for it. The key then goes to the remix that opened,
// or to the box if none did, and never to the script that was on screen before.
pub fn handle(edit app: App) {
  ui.intercept_keys(event => {
    if event is :key(:char('c' | 'z' | 'l'), :ctrl) { return false }  // These are the terminal's.
    while awaited(app) is some(puzzle) { judge(edit app, puzzle) }
    some(:remix_box(chooser)) = app.dialog else return false
    press(edit app, chooser, event)
    true
  })

  if awaited(app) is some(puzzle) and ui.every("search", search_delay) { judge(edit app, puzzle) }
}

fn press(edit app: App, take chooser: Chooser, event: Event) {
  // No key in the box reaches a script, or chooses another stage.
  claim every puzzle, earlier in (old app).editors { app.editors.get(puzzle) == earlier }
  claim app.puzzle.stage == (old app).puzzle.stage
  claim if event is not :key(:enter, _) { app.puzzle == (old app).puzzle }

  // No key in the box puts a remix back, and only x takes one off: the one whose number is there.
  claim every puzzle in (old app).taken_off.value { app.taken_off.has(puzzle) }
  claim every puzzle in app.taken_off.value {
    (old app).taken_off.has(puzzle)
      or (event is :key(:char('x'), _)
        and puzzle.stage == app.puzzle.stage
        and puzzle.remix is some(number)
        and (old chooser).typed == number)
  }

  match event {
    :key(:char('x'), :plain) => if chooser.typed is some(number) {
      chooser.reply = take_off(edit app, number)
    }
    :key(:char(letter), :plain) => if letter.to_digit(10) is some(digit) {
      chooser.type_digit(digit)
    }
    :key(:backspace, :plain) | :key(:char('h'), :ctrl) => chooser.rub_out()
    :key(:up, :plain) => chooser.pick_previous(app.kept_remixes())
    :key(:down, :plain) => chooser.pick_next(app.kept_remixes())
    :key(:enter, :plain) => return answer(edit app, chooser.typed)
    :key(:escape, :plain) => {
      app.dialog = none
      return
    }
    else => {}
  }

  app.dialog = :remix_box(chooser)
}

fn take_off(edit app: App, typed: chooser.Typed) -> chooser.Reply {
  number = app.kept_remixes().first_where(kept => kept == typed)
    else return :refusal("#{typed} isn't on your list.")
  app.take_off(number)
  :taken_off(number)
}

fn judge(edit app: App, puzzle: Puzzle) {
  some(:remix_box(chooser)) = app.dialog else panic("the box is closed")
  number = puzzle.remix else panic("that isn't a remix")
  app.verdicts[puzzle] = remix.judge(puzzle.stage, number)
  answer(edit app, chooser.typed)
}

// Opens the remix that she asked for, refuses it, or leaves the box waiting for a verdict.
fn answer(edit app: App, typed: chooser.Typed?) {
  number = if typed is some(digits) {
    RemixNumber.of(digits)
      else return refuse(edit app, "Lists are numbered from 1 to {last_remix_number}.")
  } else {
    next_candidate(app) else return refuse(
      edit app,
      "You asked for a new fair remix, but none is left after this one.",
    )
  }

  puzzle = Puzzle { stage: app.puzzle.stage, remix: number }
  match app.verdicts.get(puzzle) {
    none => app.dialog = :remix_box(Chooser { typed, awaited: puzzle })
    some(:unfair(unfair)) => refuse(edit app, "#{number} is unfair: {unfair.reason()}.")
    some(:fair(stage)) => {
      app.open_remix(puzzle, stage)
      app.dialog = none
    }
  }
}

// The next remix that isn't on her list, and that isn't known to be unfair.
fn next_candidate(app: App) -> RemixNumber? {
  kept = Set.of(app.kept_remixes())
  for number in (app.puzzle.remix else 0) + 1..=last_remix_number {
    verdict = app.verdicts.get(Puzzle { stage: app.puzzle.stage, remix: number })
    if not kept.has(number) and verdict is not some(:unfair(_)) { return number }
  }

  none
}

fn refuse(edit app: App, refusal: Str) {
  app.dialog = :remix_box(Chooser { reply: :refusal(refusal) })
}

// The box isn't drawn while it waits, as a dialog would keep the next key from the remix.
pub fn show(app: App, chooser: Chooser) {
  if chooser.awaited is not none { return }

  ui.dialog("remix", "Remix {stages[app.puzzle.stage].name}", width: :fixed(74), () => {
    ui.column(gap: 1, padding: (1, 0), () => {
      ui.label(
        "List number: {chooser.typed.map(number => "{number}") else ""}_",
        style: look.strong,
      )
      match chooser.reply {
        some(:refusal(refusal)) => ui.text(refusal, style: look.bad)
        some(:taken_off(number)) => ui.text("#{number} is off your list.", style: look.good)
        none => {}
      }

      ui.text("""
        Type a number from 1 to {last_remix_number} and press Enter, or just press Enter
        for the next fair remix that isn't on your list. Esc closes this.
        """)
      show_kept(app, chooser.typed)
    })
  })
}

// A long list shows the part that's around the number in the box.
fn show_kept(app: App, typed: chooser.Typed?) {
  kept = app.kept_remixes()
  if kept.is_empty() { return }

  middle = kept.count(number => number < (typed else 0))
  first = (middle - max_rows / 2).clamp(0, max(kept.size - max_rows, 0))
  ui.column(() => {
    ui.label(
      "Your list has {kept.size.with_noun("remix", "remixes")} of this stage. ↑ and ↓ pick one.",
      style: look.faint,
    )
    ui.label("x takes it off this list, until you next change its script.", style: look.faint)
    for number in kept[first..].first_items(max_rows) {
      best = app.best_score(Puzzle { stage: app.puzzle.stage, remix: number })
      row = "{"#{number}".pad_end(8)}best {best}"
      if number == typed { ui.label("▸ {row}", style: look.gold) } else { ui.label("  {row}") }
    }
  })
}
