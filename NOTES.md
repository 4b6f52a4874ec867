# Notes

## Open questions
- The spec says that "every action" advances the stream. That's taken literally: every step and every hop draws a number for its dust, and only a centered stick draws none.
- The spec doesn't define "flawless". Here it means that no good fruit is lost and no rotten one is caught.
- Should a bird eat a fruit that it flaps into from the side? It doesn't: the fruit falls clear in the same frame. The top targets of stages 3, 7 and 8 depend on that, and would need new recordings if it did.
- Should `t` show the runs of targets that she has already reached? It doesn't, apart from the top one. It could go round to them after that.
- Should a pasted script be entered? The spec says "single keys", so a paste is ignored, even of a script that the program printed.
- With no file, should Ctrl-C ask first, and should `q` ask about a script that only undo could bring back? Neither does.
- The spec doesn't mention saving. Scripts are saved only if the command line names a file, and the program reaches no other.

## Rules that must always hold
1. The same inputs on the same stage always give me the same score.
2. Editing a frame never changes an earlier one.
3. Every random number that's drawn is shown with the thing that used it. None is skipped or used twice.
4. The list of upcoming numbers is the truth. What I do changes who gets a number, and never the number.
5. Every target score comes from a recorded run, and if I enter that run I get that score.
6. I don't lose work by trying things: any edit can be undone, and my best score never goes down.

## Other rules
- A script always covers the whole demo, and frames that haven't been set are at rest. So the list names a user for each upcoming number, which is the one that gets it if the script stays as it is.
- Inserting a frame pushes the last input off the end. Editing a frame keeps the later inputs, though what happens in them may change.
- The characters that a script is shown in (`<`, `>`, `^` and `.`) also work as keys.
- Stars are earned as soon as the script would reach a target, without playing it to the end, and are kept after worse edits. Watching a recorded run earns none, but typing it in does.
- `t` starts with the lowest target that hasn't been reached, and each further press shows the next.
- All stages are open from the start. With a file, the program opens at the first that lacks a star.
- A score can be negative. Dodging a rotten fruit, or letting a bird eat it, isn't a flaw.
- A bird that's startled on its own beat draws twice. The jay draws before the crow, and birds move before fruit falls.
- A caught fruit is shown in the basket. Its points are shown above that, unless they'd hide a bird or another fruit.
- The undo history is kept for each stage, and isn't saved.
- If two copies share a file, a stage keeps the script that was saved last, and the better of their best scripts.
- If the file is removed or replaced while the program runs, the next save puts back each stage that it lacks, and any better best script. Nothing is written until a script changes.
- A file that can't be read as progress is refused and never overwritten. A failed save is shown and tried again, even if its edit has been undone. If the last one fails, the unsaved scripts are printed, and the exit code is 1 unless a signal ended the program.
- With no file, `q` asks before it loses a script. Ctrl-C doesn't ask.
