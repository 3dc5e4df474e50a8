# Notes

## Open questions about the spec
None.

## Rules that must always hold
1. My push moves the shard and every one of its reflections, or it moves nothing.
2. When a move is refused, I can see what's in the way, however far off it is, and even under the
   dust or glass.
3. Shards always match their reflections, cell for cell.
4. Glass never ends up in a wall, on a scratch, in another shard or on me, and I never end up in a
   wall or an open pit.
5. The mirrors change when I step onto the rim and at no other time, and I keep the same pieces.
6. Every chamber has a stored solution that gets me out.
7. I can always take a move back.
8. My try never changes while the window is too small to show it.
9. Changing chambers never loses or changes a try or a mark.
10. Unless the game says that it isn't saving, quitting and starting again never loses or changes a
    try or a mark, whichever folder I start from.
11. Whatever the save holds, the game starts, and never with a position that play couldn't reach or a
    mark below par.
12. The game never overwrites or removes a save that it neither loaded nor wrote, however long it has
    been running.
13. Playing on gives me exactly the position and the steps that the solution had reached.
14. Neither watching the solution nor playing on from it earns or changes a mark. Only my own step onto
    the exit does.
15. No key that moves the dust closes the ending.

## Other rules that a player would notice

### Glass and mirrors
- The dust pushes one shard at a time, and a shard doesn't push another. Glass can't go onto the rim or
  the exit, and can't be pushed at a cell that overhangs an open pit, since the dust would fall in.
- A shard may overlap its own reflections, so it merges with them on a mirror and can pass through.
  There the true piece takes the push, even if only a reflection has room. Otherwise the first
  reflection that has room does, in this order: the true piece flipped in `|`, `-`, `/` or `\`, then
  turned by half, a quarter clockwise or a quarter the other way. If none has room, the refusal shows
  what stops the first.
- A shard slides over pits until it sinks, which a change of mirrors can also make it do. Sunk glass
  can't be pushed and obstructs nothing, but its reflections are recast too, so bridges move. A pit that
  two sunk shards share has the color of just one, and a dot if the true piece of either is there.
- Walls cover most of the rim, and all of it in a chamber that has only one set of mirrors. Walking
  along the rim doesn't change the mirrors again, but stepping off it and back on does. That step is
  refused, just as a push is, if it would cast a reflection onto a scratch or another shard.

### Refusals
- A refused move isn't counted as a step. Its sentence names just one of the obstacles, and stays with
  its highlight until the next move, undo, restart or change of chamber.
- A highlight is on each cell where the collision would be, though what would collide may not be there
  yet. The dust is lit too if glass would hit it, and alone if it walks into the undrawn wall beyond the
  rim. Lit floor is drawn with `!`, and lit solid glass with `■`.
- Where a tile is to blame, and lies under the dust or glass, the lit cell shows half of each: the tile
  below in the large picture, and on the right in the small one. Where a peek lands glass on the scratch
  that the dust stands on, it shows the glass and the scratch.

### Pages, peeks and solutions
- In a page, a peek or a solution, any plain key, even q, only goes back to the game. The exceptions are
  an Enter that plays on, and the moving keys on the ending, however it was opened.
- The panel lists Enter just while a solution is running. Playing on works even if the player's own try
  had escaped, and before the solution's first step it's just a restart.
- The progress page names each chamber, and points out the open one. With every mark, from any runs,
  the panel says "Daylight!" in any chamber that stands escaped.
- The letter keys work with or without Caps Lock.

### Small windows and few colors
- In a short window, keys share lines of their list, and "Not saving" takes the title's line. In one
  that's too small, a key that would change the try isn't kept for later, Enter only goes back from a
  solution, and the other keys still work.
- "Not saving" and the notice of a damaged save show even in a window that's too small, but not on the
  help, the progress page or the ending, which have no panel.
- Only standing glass that isn't lit has a letter, and only without color. The help explains the letters
  just then. In 16 colors, sapphire is cyan, so that it stands out from the blue floor.
- In the help's large pictures, a blank line separates the true shard from its reflection.

### Saving
- A refusal, peek, solution or page is gone at the next start. A number on the command line only
  chooses which chamber is open.
- Unless the game says that it isn't saving, a kill or a power cut loses at most the last two seconds.
  Ctrl-Z waits up to two seconds for the latest change to be written.
- A second game waits half a second for the folder, and then says in one line on standard error that
  another is open, and exits with 1.
- The notice of a damaged save stays until the first key, which also does its usual job. A save with a
  move that the rules don't allow, or a mark below par, counts as damaged.
- A run saves nothing if it can't open the folder or the save at the start, or can't move a damaged
  save. A save that's a link isn't opened.
- The game knows its own save by its bytes: those that it last loaded or wrote, even by a write that
  then failed. Anything else, even an earlier save of its own, makes a write fail.
- A write that failed, or a save or folder that was removed or moved, is made good at the next change,
  or at any ending but a kill. A run that found no save and changed nothing writes none.
- At any ending but a kill, if the save couldn't be opened or doesn't have the game's progress, one line
  on standard error says why, even if nothing was played. The exit status is the usual one.
