# Notes

## Open questions about the spec
None.

## Rules that must always hold
1. My push moves the shard and every one of its reflections, or it moves nothing.
2. When a move is refused, I can see what's in the way, however far off it is, and even under the
   dust or glass.
3. Shards always match their reflections, cell for cell.
4. Glass never ends up in a wall, on a scratch, in another shard or on me, and I never end up in a
   wall or an open pit.
5. The mirrors change when I step onto the rim and at no other time, and I keep the same pieces.
6. Every chamber has a stored solution that gets me out.
7. I can always take a move back.
8. My try never changes while the window is too small to show it.
9. Changing chambers never loses or changes a try or a mark.
10. Unless the game says that it isn't saving, quitting and starting again never loses or changes a
    try or a mark, whichever folder I start from.
11. Whatever the save holds, the game starts, and never with a position that play couldn't reach or a
    mark below par.
12. The game never overwrites or removes a save that it neither loaded nor wrote, however long it has
    been running.
13. Playing on gives me exactly the position and the steps that the solution had reached.
14. Neither watching the solution nor playing on from it earns or changes a mark. Only my own step onto
    the exit does.
15. No key that moves the dust closes the ending.

## Other rules that a player would notice
- When the mirrors change, each true piece stays where it is, and its reflections are recast. That
  goes for glass in a pit too, so bridges move.
- Where a shard overlaps itself, the true piece takes the push, even if only a reflection has room.
  Otherwise the first reflection that has room does, in this order: the true piece flipped in `|`,
  `-`, `/` or `\`, then turned by half, a quarter clockwise or a quarter the other way. If none has
  room, the refusal shows what stops the first.
- Walls cover most of the rim, and all of it in a chamber that has only one set of mirrors.
- Every chamber is open from the start.
- The dust pushes one shard at a time. A shard doesn't push another.
- Glass can't go onto the rim or the exit.
- A shard may overlap its own reflections, so it merges with them on a mirror and can pass through.
- A shard sinks only when all of its cells are over open pits. Until then it slides over them.
- Sunk glass never moves or obstructs, and two sunk shards may be reflected into the same pit. It
  then has the color of just one, and a dot if the true piece of either is there.
- A shard that's left over open pits when the mirrors change sinks at once.
- If the next mirrors would cast a reflection onto a scratch or another shard, the step onto the rim
  is refused, just as a push is.
- Walking along the rim doesn't change the mirrors again. Stepping off it and back on does.
- A refused move isn't counted as a step. Its highlight and its sentence stay until the next move,
  undo, restart or change of chamber.
- A highlight is on each cell where the collision would be, though what would collide may not be
  there yet. If glass would hit the dust, the dust is lit too. The message names just one of the
  obstacles. Lit floor is drawn with `!`, and lit solid glass with `■`.
- Where a scratch, a pit or another tile is to blame, and lies under the dust or glass, the lit cell
  shows half of each: the obstacle below in the large picture, and on the right in the small one.
- Where a peek lands glass on the scratch that the dust stands on, it shows the glass and the scratch.
- Glass that overhangs an open pit can't be pushed at that cell, since the dust would fall in.
- Beyond the rim is a wall that isn't drawn. Walking into it highlights the dust's own cell.
- A restart can be undone. Undo and restart act only on the open chamber.
- Each chamber keeps its own try, with its whole undo history, restarts included. One that was left
  escaped is still escaped. The first chamber follows the last.
- Par is the length of the stored solution. An escape in par is marked ★, and any other ◆. A chamber
  keeps its best mark through an undo, a restart or a visit to another.
- Watching a solution keeps the player's own try. Until it reaches the exit, Enter plays on from where
  it has got to, with nothing lit, and in the same chamber even if the player's own try had escaped.
  The panel lists Enter for just that long. In a window that's too small, Enter only goes back.
- A try that was played on from the solution is an ordinary one. Its steps include the solution's, and
  so does the count for its mark. Playing on before the solution's first step is just a restart.
- m opens a page with each chamber's number, name, mark, fewest steps and par, and points out the open
  one. Once every chamber has been escaped, in any runs, that page is the ending. It opens by itself
  only on the step that earns the last missing mark. The panel then says "Daylight!" too, in any
  escaped chamber.
- Without color, each kind of standing glass bears its own letter, which its true piece and its
  reflections share. Sunk and lit glass have none. In any color, even 16, no glass has a letter.
  The help explains the letters just when there are some.
- In 16 colors, sapphire is cyan, so that it stands out from the blue floor as well as the others do.
- In a short window, keys share lines of their list. While the notice that it's too small is showing,
  keys that move, undo or restart do nothing, then or later. The others still work.
- In the help, the progress page, a peek or a solution, any plain key, even q, only goes back to the game,
  apart from an Enter that plays on. On the ending, however it was opened, the arrows, WASD and hjkl do
  nothing, with or without Caps Lock.
- In the help's large pictures, a blank line separates the true shard from its reflection.
- A refusal, peek, solution or page is gone at the next start. A number on the command line only
  chooses which chamber is open.
- Ending by q, Ctrl-C, SIGTERM or closing the terminal keeps everything, or one line on standard error
  says why not. Unless the game says that it isn't saving, a kill or a power cut loses at most the last
  two seconds.
- While one game is using the folder, a second waits half a second for it to end, and then says so
  in one line on standard error, and exits with 1.
- A save or its folder that's removed or moved during a game is made again at the next change, or at
  any ending but a kill. A run that found no save and changed nothing writes none.
- The game knows its own save by its bytes: those that it last loaded or wrote, even by a write that
  then failed. Anything else, even an earlier save of its own, is left alone, and the write fails. The
  game looks at each write and at quitting, and tells of another save then even if nothing was played.
- After a damaged save, the game starts afresh. The panel says so until the first key, which also does
  its usual job. A save with a move that the rules don't allow, or a mark below par, is damaged too.
- Whatever an earlier version saved under a relative XDG_STATE_HOME or HOME is neither loaded nor moved.
- If the folder or the save can't be opened at the start, or a damaged save can't be moved, that run
  saves nothing. A save that's a link isn't opened. A write that fails is tried again at the next
  change and at quitting.
- The panel says "Not saving" under `--no-save`, during a failure, and while a change that's over two
  seconds old hasn't been synced. If a failure lasts until quitting, one line on standard error says
  why, and the exit status is the usual one. A run that couldn't open its save says why even if nothing
  was played.
- In a short window, "Not saving" takes the title's line. It and the notice of a damaged save also show
  in a window that's too small. The help and the progress page have no panel, and show neither.
