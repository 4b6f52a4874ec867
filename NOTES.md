# Notes

## Open questions
None.

## Rules that must always hold
1. The same inputs on the same stage always give me the same score.
2. Editing a frame never changes an earlier one.
3. Every random number that's drawn is shown with the thing that used it. None is skipped or used twice.
4. The list of upcoming numbers is the truth. What I do changes who gets a number, and never the number.
5. Every target score comes from a recorded run, and if I enter that run I get that score.
6. I don't lose work by trying things: any edit can be undone, and my best score never goes down.
7. A remix's stage and number always give me the same list, targets and recorded runs, and typing in a run gets its target's score.
8. No script beats a remix's top target, and only a flawless one equals it.
9. Nothing that I do on one remix changes the scripts, undo history or best score of another, or of an original stage.
10. Taking a remix off my list leaves every other remix and every original stage as it was.
11. A remix that I took off stays off until I change its script. The only limits are a restored backup, a later save and a lost file, as below.
12. When I quit with a file, each stage and remix that I've worked on is in the file or is printed.
13. While the file holds the edit that put a remix back, only a new `x` hides it.
14. No key changes a script or my list while the screen is too small to show it.

## Other rules
- Every step and every hop draws a number for its dust. Only a centered stick draws none.
- A demo is flawless if no good fruit is lost and no rotten one is caught.
- A bird doesn't eat a fruit that it flaps into from the side. The fruit falls clear in the same frame.
- A script always covers the whole demo, and frames that haven't been set are at rest. So the list names a user for each upcoming number, which is the one that gets it if the script stays as it is.
- Inserting a frame pushes the last input off the end. Editing a frame keeps the later inputs, though what happens in them may change.
- The characters that a script is shown in (`<`, `>`, `^` and `.`) also work as keys. A paste is ignored, even of a script that the program printed.
- Stars are earned as soon as the script would reach a target, without playing it to the end, and are kept after worse edits. Watching a recorded run earns none, but typing it in does.
- `t` starts with the lowest target that hasn't been reached, and each further press shows the next. It doesn't show the run of a target that she has reached, apart from the top one.
- All stages are open from the start. With a file, the program opens at the first that lacks a star, and never on a remix.
- A score can be negative. Dodging a rotten fruit, or letting a bird eat it, isn't a flaw.
- A bird that's startled on its own beat draws twice. The jay draws before the crow, and birds move before fruit falls.
- A caught fruit is shown in the basket. Its points are shown above that, unless they'd hide a bird or another fruit.
- The undo history is kept for each stage and each remix, and isn't saved.
- Scripts are saved only if the command line names a file, and the program reaches no other.
- If two copies share a file, a stage or a remix keeps the script that was saved last, even if its edit was made earlier, and the better of their best scripts. A copy that's stopped in the middle of a save may slow another's keys.
- A restored backup counts as another copy's save. Its script for a stage or remix stands, and so does its record of whether a remix is off, unless she has changed that in this copy since its last save. A script that it overrules isn't lacking, so it isn't printed.
- If the file is removed or replaced while the program runs, the next save puts back the work that it lacks: each stage and remix that isn't in it, any better best script, and any `x`. During play, nothing is written until a script changes or a remix is taken off her list.
- Ending by `q`, Ctrl-C or a signal also puts back what the file lacks, with or without an edit. If it can't, that's a failed last save. If there's nothing to save or put back, nothing is written, and the state of the file doesn't affect the exit code.
- A file that can't be read as progress is refused and never overwritten. A failed save is shown and tried again, even if its edit has been undone.
- If the last save fails, the unsaved scripts are printed, with those of every stage and remix whose work the file lacks, opened or not. If the file is missing or unreadable, that's all her work. Each is printed once, in order of stage and number, and marked if it's off her list. The exit code is 1 unless a signal ended the program.
- With no file, `q` asks before it loses a script or a best script, on a stage or a remix, but not about one that only undo could bring back. Ctrl-C doesn't ask, and prints nothing.
- Below 80 by 24, the screen says "Enlarge to 80x24", with no help page or box over it. Only `q`, the answers to its question, Ctrl-C, Ctrl-Z and Ctrl-L do anything, even if the box was open. Enlarging brings back what was there, including the help page or the box with its number, and playback goes on from where it was.

### Remixes
- A remix is a stage's start, drop frames and birds on another list, from 1 to 99999. A list's number is its seed. A remix on its stage's own list is still a puzzle of its own.
- Three stars is the highest score that any script gets. One star is the lowest score that some script gets which is at least a third of that, and two stars likewise for two thirds.
- A target's recorded run is flawed if any script with that score is. Of those that are left it's the first in dictionary order, where the order is rest, left, right, hop.
- A remix is unfair if a flawed script gets the highest score, if its targets aren't three different scores, or if resting throughout earns a star. It's refused with the first of those reasons that applies.
- Opening a remix takes under five seconds, and the screen says meanwhile that it's working. Keys that are typed meanwhile take effect afterwards. Going back to one before she quits is immediate.
- The box holds a number of up to five digits, in which leading zeros don't count. Only digits, Backspace, Up, Down, `x`, Enter and Esc do anything there, apart from Ctrl-C and Ctrl-Z. A paste is ignored there too, even of a number.
- If Enter is refused, the box stays open, with the reason and nothing typed.
- Enter with nothing typed opens the next fair remix that isn't on her list, counting up from after the one on screen, or from 1 on an original stage. It doesn't go round after 99999.
- She has worked on a remix if its script or its best script isn't all rests. Those that she hasn't taken off are her list, which the box counts, as in "Your list has 2 remixes of this stage.", and shows in order of number. Down picks the next above the number in the box and Up the next below, and both stop at the ends. With nothing typed, Down picks the first and Up the last.
- The top row's stars count only the original stages. On a remix, its stage is the one that's highlighted there.
- A remix is saved once she has worked on it, under its title, such as "Early Bird #7". With 1,000 in the file, the program starts within a second, and saving doesn't make typing lag.
- An unfair remix that was put in the file by hand is listed and kept, and is refused if she opens it.

### Taking a remix off her list
- In the box, `x` takes the number that's there off this stage's list, without asking, and says "#7 is off your list." If it isn't listed, the box says "#7 isn't on your list." Either way the box stays open with the number in it, and what's behind it stays on screen. With nothing typed, `x` does nothing.
- The box names `x` whenever it lists something.
- A remix that's off keeps its script, best script and undo history, because of rule 6. So it opens as she left it, it's still saved, and with no file `q` still asks about it.
- Any change to its script puts it back, including one by undo, redo or `b`, and one that she then undoes. A key that leaves the script as it was doesn't.
- With a file, it's still off after a restart. If the file is removed or replaced while the program runs, the next save takes it off there too, unless that file records that she has put it back, or that an edit was saved after the `x`. Only a copy that knew of the `x` restores it: the one that she pressed it in, or one that found it in the file when it started.
- To tell which came last, the file has the time of each remix's last saved edit or `x`. Earlier versions of the program refuse a file that has one, and their own files still open.
- If two copies share a file, a save only overrules the other's record of whether a remix is off if she has taken it off, or changed its script, in that copy since its last save. If she does one in each copy, the later save wins, even if its edit or `x` was made earlier. Taking it off doesn't replace a script that the other copy saved, and the other's box shows the change after a restart.
