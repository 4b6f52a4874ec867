# Reviews

## 2027-01-06, at 51475ba
One small bug was found, in the remix list. No score or target was wrong, and nothing panicked.

### Bug: another copy's save hides a remix that she has put back
The last ticket's closing note suspected this. It happens in the built program, starting with no file:
1. Run `tmp/main demo.json`. Press Enter, `3`, `n`, `7`, Enter, `<`, `n`, `7`, `x`, Esc and `q`. Early Bird #7 is now off her list.
2. Start two copies, A and B, on that file. Then remove the file.
3. In A, press `3`, `n`, `7` and Enter, type `<<<.<>>><<>>.<<>>>>>`, and quit. On a restart, stage 3's box lists #7, with 1900.
4. In B, press `1`, `w` and `q`. Restart, and press `3` and `n`.

**The right answer:** #7 is listed, with 1900. NOTES.md says that any change to its script puts it back, and that a copy only overrules the other if she has taken the remix off, or edited it, in that copy since its last save. She did neither in B.

**What it did:** the box lists nothing, and the file has `"Early Bird #7": true` under `off_list`. There's no warning. Her scripts are kept, but she has to remember the number to get to them. The same happens if step 2 replaces the file with a backup from before the `x`.

### For the owner to decide
NOTES.md allows each of these, but they could hurt a player. All were seen, and none gives a warning.
1. **An older edit can overrule a newer edit and `x`.** In B, type `w` on Early Bird #2, and press Ctrl-Z within half a second. In A, type `dddd` on it, take it off and quit. Bring B back with `fg`, and quit. #2 is listed again, with B's older script, and A's is only kept if it's the best. That's "the later save wins", but rule 11 says that it stays off until she changes its script.
2. **A lost or restored file can put a remix back.** Take #2 off, edit it, back up the file, and take it off again. Restore the backup during play, and edit stage 1. On a restart #2 is listed, though it would have stayed off with a backup from before the first `x`. It also comes back if A takes it off and quits, the file is removed, and B, which was already running, saves. Should rule 11 hold here?
3. **Quitting doesn't notice that the file has gone.** Remove it during play, and press `q` with no further edit. The program exits with 0, without asking, saving or printing, so every script and star is lost.
4. **An older file can replace the script that's on screen.** On stage 2 type `aaa`, back up the file, and type `aaa` again. Restore the backup, edit stage 1 and quit. Stage 2 is saved as `<<<`, though the program had `<<<<<<` to the end.

### What was tried
All of it was in the built program, on a terminal.
- 43,000 random keys with 65 restarts, against a separately written model of the game, the editor and the box. Scripts, scores, the number list and the remix list always agreed.
- 280 remixes of stages 1 to 7, against a separate search of every script, for their targets, fairness and recorded runs. On stage 8, 150 remixes were each judged within 0.6 s, and the fair ones' runs scored their targets in the model.
- Files that were empty, cut short, doubled or another program's, or had a repeated key, were refused and left alone. A byte-order mark, CRLF, a link, a dangling link and odd names worked.
- Six copies taking 119 remixes off one file, a closed terminal, small screens, a paste, and keys typed ahead of a dialog or a search.
- 99,999 remixes in the file, with which it starts in 2.7 s and `x` takes 50 ms. After 20,000 edits of one script, a key takes about 10 ms.

### What's called proved
In a scratch copy, all 110 claims were still proved with these slips planted. A test catches each one, so README.md should call these jobs tested.
- Opening a remix ignores its scripts in the file, which loses its best score.
- Her script on a remix is played on another list than its targets are.
- After a remix's search, the box clears her script and goes to stage 1.
- `x` says that a remix is off, and leaves it on.
- One star's share of the highest score is nothing, and not a third.
