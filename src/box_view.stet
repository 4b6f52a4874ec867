// Lays out the remix box.
import extra/term_ui as ui
import ./app { App }
import ./look
import ./puzzle { Puzzle, last_remix_number }
import ./remix_box { RemixBox, Typed }
import ./stages { stages }

const max_rows = 7

// The box isn't drawn while it waits, as a dialog would keep the next key from the remix.
pub fn show(app: App, box: RemixBox) {
  if box.awaited is not none { return }

  ui.dialog("remix", "Remix {stages[app.puzzle.stage].name}", width: :fixed(74), () => {
    ui.column(gap: 1, padding: (1, 0), () => {
      ui.label("List number: {box.typed.map(number => "{number}") else ""}_", style: look.strong)
      match box.reply {
        some(:refusal(refusal)) => ui.text(refusal, style: look.bad)
        some(:taken_off(number)) => ui.text("#{number} is off your list.", style: look.good)
        none => {}
      }

      ui.text("""
        Type a number from 1 to {last_remix_number} and press Enter, or just press Enter
        for the next fair remix that isn't on your list. Esc closes this.
        """)
      show_kept(app, box.typed)
    })
  })
}

// A long list shows the part that's around the number in the box.
fn show_kept(app: App, typed: Typed?) {
  kept = app.kept_remixes()
  if kept.is_empty() { return }

  middle = kept.count(number => number < (typed else 0))
  first = (middle - max_rows / 2).clamp(0, max(kept.size - max_rows, 0))
  ui.column(() => {
    ui.label(
      "Your list has {kept.size.with_noun("remix", "remixes")} of this stage. ↑ and ↓ pick one.",
      style: look.faint,
    )
    ui.label("x takes it off this list, until you next change its script.", style: look.faint)
    for number in kept[first..].first_items(max_rows) {
      best = app.best_score(Puzzle { stage: app.puzzle.stage, remix: number })
      row = "{"#{number}".pad_end(8)}best {best}"
      if number == typed { ui.label("▸ {row}", style: look.gold) } else { ui.label("  {row}") }
    }
  })
}
