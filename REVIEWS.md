# Reviews

## 2027-01-08, after "Let me play on from the solution"
**No bug found.** Keys below are WASD.

### What was tried
All of it was on the built program, in a terminal.
- **The rules.** A separate model, written from NOTES.md, searched every position of all 14 chambers,
  and agrees with each par. About 1,300 routes from it, most ending in a refusal, gave the same cells,
  highlights and steps on screen, at 54 by 13 and 80 by 24 without color.
- **Playing on.** The ticket's cases, Enter twice, Enter together with other keys, after a restart,
  after Ctrl-Z, in a window that had shrunk, and on top of a 30,000-step try. In each chamber, playing
  on and finishing by hand escaped in par.
- **The save.** Empty, cut short, doubled, a pipe, a folder or a link. A folder that's reached through a
  link, removed or replaced. Failing writes, two games, each way of ending, kills while keys stream in,
  and starting again after random keys.
- **The rest.** The whole game to its ending, windows from 1 by 1 to 300 by 100, odd keys, bad
  arguments, and the game piped into itself.

### For the owner to decide
Each of these was seen, and could be what you want. The first three can cost a player progress.

1. **A save that's copied in during a game is written over, with no warning.** Start with no save.
   While the game is open, copy in a backup that has a ★ as `save`. Press `w` and `q`, and start again:
   there's 1 step and no ★, and the copy is gone. NOTES.md spares another save only if the whole folder
   was replaced. Should rule 12 cover this too?
2. **If the save is removed during a game, quitting doesn't write it again.** Play
   `dwwwwwaaaasssssss`, wait a second, remove `save` or its folder, and press `q`. Nothing says "Not
   saving", and the next start has no ★. NOTES.md makes the folder again only "at the next change", while
   rule 10 says that quitting loses nothing. Should quitting count as a change?
3. **One move that the rules don't allow costs every chamber's marks.** A save with a ★ in chamber 1, a
   right checksum, and a step into a wall in chamber 2 is set aside whole, as NOTES.md says. Only a
   hand-made save does that today, but real ones could once a chamber's plan or a rule changes. Should
   the marks and the other tries survive?
4. **Below 24 rows, the help's true shard and its reflection still touch.** The ticket names only 80 by
   24. But tmux's status line leaves 23 rows of that, where the help has nine lines to spare.
