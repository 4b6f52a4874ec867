# Notes

## Open questions
None.

## Rules that must always hold
1. The same inputs on the same stage always give me the same score.
2. Editing a frame never changes an earlier one.
3. Every random number that's drawn is shown with the thing that used it. None is skipped or used twice.
4. The list of upcoming numbers is the truth. What I do changes who gets a number, and never the number.
5. Every target score, of a stage or a remix, comes from a recorded run, and if I enter that run I get that score.
6. I don't lose work by trying things: any edit can be undone, and my best score never goes down.
7. A remix's stage and number always give me the same list, targets and recorded runs.
8. No script beats a remix's top target, and only a flawless one equals it.
9. Nothing that I do on one remix changes the scripts, undo history or best score of another, or of an original stage. Taking it off my list leaves every other remix and every original stage as it was.
10. A remix that I took off stays off until I change its script. The only limits are a restored backup, a later save and a lost file, as README.md gives them.
11. While the file holds the edit that put a remix back, only a new `x` hides it.
12. When I quit with a file, each stage and remix that I've worked on is in the file or is printed.
13. No key changes a script or my list while the screen is too small to show it.

## Other rules
These are the ones that neither SPEC.md nor README.md gives.

### The game
- A score can be negative. Dodging a rotten fruit, or letting a bird eat it, isn't a flaw.
- A bird that's startled on its own beat draws twice. The jay draws before the crow, and birds move before fruit falls.
- A caught fruit is shown in the basket. Its points are shown above that, unless they'd hide a bird or another fruit.

### Playing
- All stages are open from the start. With a file, the program opens at the first that lacks a star, and never on a remix.
- A script always covers the whole demo, and frames that haven't been set are at rest. So the list names a user for each upcoming number, which is the one that gets it if the script stays as it is.
- Inserting a frame pushes the last input off the end. Editing a frame keeps the later inputs, though what happens in them may change.
- A paste is ignored, even of a script that the program printed, or of a number in the remix box.
- Stars are earned as soon as the script would reach a target, without playing it to the end, and are kept after worse edits. Watching a recorded run earns none, but typing it in does.
- `t` starts with the lowest target that hasn't been reached, and each further press shows the next. It doesn't show the run of a target that she has reached, apart from the top one.
- Below 80 by 24, the screen says "Enlarge to 80x24", with no help page or box over it. Only `q`, the answers to its question, Ctrl-C, Ctrl-Z and Ctrl-L do anything, even if the box was open. Enlarging brings back the help page or the box with its number, and playback goes on from where it was.

### Remixes
- A remix's number is the seed of its list. A remix on its stage's own list is still a puzzle of its own. On a remix, its stage is the one that's highlighted in the top row.
- A target's recorded run is flawed if any script with that score is. Of those that are left it's the first in dictionary order, where the order is rest, left, right, hop.
- An unfair remix is refused with the first reason that applies, in README.md's order. One that was put in the file by hand is listed and kept, and is refused if she opens it.
- While a remix's targets are being found, the screen says that it's working, and keys that are typed take effect afterwards. Going back to a remix before she quits is immediate.

### The remix box and her list
- She has worked on a stage or remix if its script or its best script isn't all rests.
- The box counts her list, as in "Your list has 2 remixes of this stage.", shows it in order of number, and names `x` whenever it lists something.
- The box holds a number of up to five digits, in which leading zeros don't count. Only digits, Backspace, Up, Down, `x`, Enter and Esc do anything there, apart from Ctrl-C and Ctrl-Z.
- Down picks the next remix above the number in the box and Up the next below, and both stop at the ends. With nothing typed, Down picks the first and Up the last.
- Enter with nothing typed counts up from after the remix on screen, or from 1 on an original stage. It doesn't go round after 99999.
- If Enter is refused, the box stays open, with the reason and nothing typed.
- `x` doesn't ask, and says "#7 is off your list.", or "#7 isn't on your list." if it wasn't listed for this stage. Either way the box stays open with the number in it, and what's behind it stays on screen. With nothing typed, `x` does nothing.
- Any change to a remix's script puts it back, including one by undo, redo or `b`, and one that she then undoes. A key that leaves the script as it was doesn't.

### Saving and quitting
- The program reaches no file but the one that the command line names. A remix is saved there under its title, such as "Early Bird #7".
- During play, nothing is written until a script changes or a remix is taken off her list. A failed save is tried again even if its edit has been undone.
- A file that was removed or replaced lacks each stage and remix that isn't in it, any better best script, and any `x`. A script that a backup has overruled isn't lacking, so it isn't printed. Nor is an `x` lacking if the file records that she has put the remix back, or that an edit was saved later. To tell which came last, the file has the time of each remix's last saved edit or `x`.
- If two copies share a file, a save only overrules the other's record of whether a remix is off if she has taken it off, or changed its script, in that copy since its last save. Taking it off doesn't replace a script that the other copy saved, and the other's box shows the change after a restart.
- Ending by `q`, Ctrl-C or a signal makes the last save, with or without an edit. If there's nothing to save or put back, the state of the file doesn't affect the exit code.
- If the last save fails, what's printed includes remixes that she hasn't opened. If the file is missing or unreadable, it's all her work. Each stage or remix is printed once, in order of stage and number, and marked if it's off her list. The exit code is 1 unless a signal ended the program.
- With no file, `q` asks before it loses a script or a best script, on a stage or on any remix, on or off her list. It doesn't ask about one that only undo could bring back.
