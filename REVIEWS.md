# Reviews

## 2027-01-08, after "Let me play on from the solution"
**No bug found.** Keys below are WASD.

### What was tried
All of it was on the built program, in a terminal.
- **The rules.** A separate model, written from NOTES.md, searched every position of all 14 chambers,
  and agrees with each par. About 1,300 routes from it, most ending in a refusal, gave the same cells,
  highlights and steps on screen, at 54 by 13 and 80 by 24 without color.
- **Playing on.** The ticket's cases, Enter twice, Enter together with other keys, after a restart,
  after Ctrl-Z, in a window that had shrunk, and on top of a 30,000-step try. In each chamber, playing
  on and finishing by hand escaped in par.
- **The save.** Empty, cut short, doubled, a pipe, a folder or a link. A folder that's reached through a
  link, removed or replaced. Failing writes, two games, each way of ending, kills while keys stream in,
  and starting again after random keys.
- **The rest.** The whole game to its ending, windows from 1 by 1 to 300 by 100, odd keys, bad
  arguments, and the game piped into itself.

### For the owner to decide
Each of these was seen, and could be what you want. The first three can cost a player progress.

1. **A save that's copied in during a game is written over, with no warning.** Start with no save.
   While the game is open, copy in a backup that has a ★ as `save`. Press `w` and `q`, and start again:
   there's 1 step and no ★, and the copy is gone. NOTES.md spares another save only if the whole folder
   was replaced. Should rule 12 cover this too?
2. **If the save is removed during a game, quitting doesn't write it again.** Play
   `dwwwwwaaaasssssss`, wait a second, remove `save` or its folder, and press `q`. Nothing says "Not
   saving", and the next start has no ★. NOTES.md makes the folder again only "at the next change", while
   rule 10 says that quitting loses nothing. Should quitting count as a change?
3. **One move that the rules don't allow costs every chamber's marks.** A save with a ★ in chamber 1, a
   right checksum, and a step into a wall in chamber 2 is set aside whole, as NOTES.md says. Only a
   hand-made save does that today, but real ones could once a chamber's plan or a rule changes. Should
   the marks and the other tries survive?
4. **Below 24 rows, the help's true shard and its reflection still touch.** The ticket names only 80 by
   24. But tmux's status line leaves 23 rows of that, where the help has nine lines to spare.

## 2027-01-08, a second review, of what the first left out
**No bug found.** The four questions above still stand.

### What was tried
All of it was on the built program, in a terminal.
- **Peeks and color.** A separate model sorted every peek and refusal in all 14 chambers by what's in
  the way and what covers it. About 680 peeks and 880 refusals, drawn from each sort, gave the same
  highlights, unlit shapes and colors of glass at 54 by 13, in full color, 256 colors and 16. Colors
  were read from the output, and not seen by eye. After random keys and resizes, 600 screens each
  matched a full repaint.
- **Terminals.** Twelve values of TERM, a window with no size, about 40 ways of sending a key, pastes,
  a held key, and output that stalls.
- **The shell.** Ctrl-Z and then a resize, `bg`, a kill, a second game or closing the terminal. Signals
  and keys while a 20,000-step save is loading.
- **The save.** About 40 odd settings of HOME and XDG_STATE_HOME, or changes to their folders. Saves
  passed both ways between this version and the one before playing on. Each first key after a damaged
  save, a 1 GB save, and kills, signals and quitting in the middle of a slow write.

### For the owner to decide
Each of these was seen, and could be what you want. The first two can cost a player progress.

1. **A relative XDG_STATE_HOME gives each working folder its own save.** Set it to `state`, escape
   chamber 1, quit, and start from another folder: there are 0 steps, no ★ and no warning. A quoted
   `~/state` makes a folder named `~`. The XDG convention is to ignore a relative path, but README.md
   ignores only an empty one. Should the game fall back on HOME?
2. **On a very slow disk, more is lost than NOTES.md says.** Each sync was delayed by strace, and
   chamber 1 was escaped in one burst of keys. With a delay of 1 second, a kill 2.5 seconds after the ★
   lost it. With 6 seconds, SIGTERM and SIGHUP lost it too. The game then says so on standard error, but
   nobody would see that in a closed terminal. The panel never said "Not saving", and q always kept
   everything. Should the panel warn when a write is overdue?
3. **A held key closes the ending as soon as it opens.** Leave chamber 1 for last, play `dwwwwwaaaa`, and
   hold Down along the corridor. The ending shows until the key next repeats, which was 33 ms, and never
   opens by itself again. m still shows it. Should it ignore keys for a moment?
4. **Backspace doesn't undo on a terminal that sends it as Ctrl-H,** even after `stty erase ^H`. Nor does
   it close the help. README.md lists Backspace with no such limit. u and z still work.
5. **In 16 colors, sapphire has just the color of the mirrors.** Both are bright cyan on blue, and at 54
   by 13 their shapes are close too. In chamber 7, a reflection `▐▌` stands beside the mirror `⢸⡇`, and
   the true piece `██` is next to the center's `⣿⣿`. TERM=screen-256color gets 16 colors too.
6. **An arrow key that arrives in two parts can move the wrong way,** as it might on a poor connection.
   In chamber 4, send Left as Esc and, 80 ms later, `[D`: the dust steps right, as for D. At 40 ms it
   steps left. One u mends it.
