# Notes

## Open questions
- The spec says that "every action" advances the stream. That's taken literally: every step and every hop draws a number for its dust, and only a centered stick draws none.
- The spec doesn't define "flawless". Here it means that no good fruit is lost and no rotten one is caught.

## Rules that must always hold
1. The same inputs on the same stage always give me the same score.
2. Editing a frame never changes an earlier one.
3. Every random number that's drawn is shown with the thing that used it. None is skipped or used twice.
4. The list of upcoming numbers is the truth. What I do changes who gets a number, and never the number.
5. Every target score comes from a recorded run, and if I enter that run I get that score.
6. I don't lose work by trying things: any edit can be undone, and my best score never goes down.
