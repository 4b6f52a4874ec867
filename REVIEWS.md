# Reviews
Both bugs below have since been fixed, and the owner has settled the questions. NOTES.md has the rules.

## 2027-01-06, at 51475ba
One small bug was found, in the remix list. No score or target was wrong, and nothing panicked.

### Bug: another copy's save hides a remix that she has put back
The last ticket's closing note suspected this. It happens in the built program, starting with no file:
1. Run `tmp/main demo.json`. Press Enter, `3`, `n`, `7`, Enter, `<`, `n`, `7`, `x`, Esc and `q`. Early Bird #7 is now off her list.
2. Start two copies, A and B, on that file. Then remove the file.
3. In A, press `3`, `n`, `7` and Enter, type `<<<.<>>><<>>.<<>>>>>`, and quit. On a restart, stage 3's box lists #7, with 1900.
4. In B, press `1`, `w` and `q`. Restart, and press `3` and `n`.

**The right answer:** #7 is listed, with 1900. NOTES.md says that any change to its script puts it back, and that a copy only overrules the other if she has taken the remix off, or edited it, in that copy since its last save. She did neither in B.

**What it did:** the box lists nothing, and the file has `"Early Bird #7": true` under `off_list`. There's no warning. Her scripts are kept, but she has to remember the number to get to them. The same happens if step 2 replaces the file with a backup from before the `x`.

### For the owner to decide
NOTES.md allows each of these, but they could hurt a player. All were seen, and none gives a warning.
1. **An older edit can overrule a newer edit and `x`.** In B, type `w` on Early Bird #2, and press Ctrl-Z within half a second. In A, type `dddd` on it, take it off and quit. Bring B back with `fg`, and quit. #2 is listed again, with B's older script, and A's is only kept if it's the best. That's "the later save wins", but rule 11 says that it stays off until she changes its script.
2. **A lost or restored file can put a remix back.** Take #2 off, edit it, back up the file, and take it off again. Restore the backup during play, and edit stage 1. On a restart #2 is listed, though it would have stayed off with a backup from before the first `x`. It also comes back if A takes it off and quits, the file is removed, and B, which was already running, saves. Should rule 11 hold here?
3. **Quitting doesn't notice that the file has gone.** Remove it during play, and press `q` with no further edit. The program exits with 0, without asking, saving or printing, so every script and star is lost.
4. **An older file can replace the script that's on screen.** On stage 2 type `aaa`, back up the file, and type `aaa` again. Restore the backup, edit stage 1 and quit. Stage 2 is saved as `<<<`, though the program had `<<<<<<` to the end.

### What was tried
All of it was in the built program, on a terminal.
- 43,000 random keys with 65 restarts, against a separately written model of the game, the editor and the box. Scripts, scores, the number list and the remix list always agreed.
- 280 remixes of stages 1 to 7, against a separate search of every script, for their targets, fairness and recorded runs. On stage 8, 150 remixes were each judged within 0.6 s, and the fair ones' runs scored their targets in the model.
- Files that were empty, cut short, doubled or another program's, or had a repeated key, were refused and left alone. A byte-order mark, CRLF, a link, a dangling link and odd names worked.
- Six copies taking 119 remixes off one file, a closed terminal, small screens, a paste, and keys typed ahead of a dialog or a search.
- 99,999 remixes in the file, with which it starts in 2.7 s and `x` takes 50 ms. After 20,000 edits of one script, a key takes about 10 ms.

### What's called proved
In a scratch copy, all 110 claims were still proved with these slips planted. A test catches each one, so README.md should call these jobs tested.
- Opening a remix ignores its scripts in the file, which loses its best score.
- Her script on a remix is played on another list than its targets are.
- After a remix's search, the box clears her script and goes to stage 1.
- `x` says that a remix is off, and leaves it on.
- One star's share of the highest score is nothing, and not a third.

## 2027-01-07, at b28f0cd
This looked where the review above didn't, and found one bug, in what's printed after a failed save. No score or target was wrong, and nothing panicked. The code hasn't changed since that review, so its bug and its questions still stand.

### Bug: it says that her scripts are printed, and loses most of them
It happens in the built program, starting with no file:
1. Run `tmp/main demo.json`. Press Enter and `w`, for three stars on stage 1. Press `3`, `n`, `7` and Enter, type `<<<.<>>><<>>.<<>>>>>`, for three stars on Early Bird #7, and press `q`.
2. Run it again. While it runs, empty the file, as with `: > demo.json`.
3. Press `4`, `a` and `q`.

**The right answer:** the scripts of One Bad Apple, Early Bird #7 and Windfall are all printed. The program holds all three, and no file has any of them. NOTES.md says that the next save puts back each stage and remix that the file lacks, and that if the last save fails, the unsaved scripts are printed.

**What it did:** it printed this, and exited with 1:

    Windfall: script <.....................  best <.....................
    attract: can't save your scripts, so they're printed above: that file doesn't hold valid progress: must be JSON, but is empty

The file is still empty, so both perfect scripts are gone for good, along with their stars. The same happens if step 2 overwrites the file with other text, or removes its folder. "Not saved" is shown during play, but nothing says that her earlier work is at risk, and `q` doesn't ask. This isn't question 3 above, since here the program has noticed that the file is bad or gone.

### For the owner to decide
Both were seen, and neither breaks a rule.
1. **With no file, Ctrl-C loses every script.** It doesn't ask, as NOTES.md says, and it prints nothing. Should it print her scripts, as a failed save does?
2. **A copy that's stuck in a save slows the other's keys.** With one copy stopped by SIGSTOP in the middle of a save, each key after an edit in the other took two seconds. That one showed "Not saved", and lost nothing once the first went on.

### What was tried
All of it was in the built program, on a terminal.
- 303 remixes each of stages 7 and 8, against a separate search of every script that takes no shortcut for fruit that's out of reach. All three targets and recorded runs agreed. The slowest opened in 0.6 s, and memory peaked at 126 MB.
- That search also judged all 99,999 lists of stages 1 and 2, and about 4,000 each of stages 3 to 6. The program agreed on 158 of them, picked for the lowest and highest top scores among the fair ones and among each kind of unfair one. 83% of stage 1's are unfair, at most 48 in a row, and under 3% of any other stage's.
- Two copies on one undamaged file, with 1,080 random edits, undos, presses of `x` and restarts, against the rules in NOTES.md.
- 120 runs of 150 keys, with dialogs and searches among them. Sent all at once or one at a time, they gave the same screen, as did a redraw. Esc joined to each key, other terminals' Home and End, stray bytes, a long paste, playback and resizing worked too.
- An unsaved edit survived SIGTERM, SIGINT, SIGHUP and SIGQUIT, a signal during a search, a closed terminal with SIGHUP ignored, and Ctrl-Z followed by `kill`, `exit` or closing the terminal. Forty `kill -9`s around saves left the file whole.
- A limit on file size, a missing folder, a folder or a loop of links as the file, 255-byte and non-UTF-8 names, JSON of the wrong shape, and piped input or output.
