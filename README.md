# Small Workshop Feed Paths

A planner for a garage workshop. It sends a long board through each machine at the height of that
machine's table, and shows the longest board that each can take, what has to be rolled aside for a
longer one, and which machines share the same empty space.

It's a web page with no server, written in Stet. Stet's pages are experimental, and this one has only
been tried in Chromium.

    stet run --watch    # serves the page
    stet test           # runs the tests, which need Node 22.15 or later, and Chromium
    stet prove          # proves the claims
    stet release        # writes the site to site/dist

## Using it

- **Lay out your garage.** Start from the example or an empty garage. Add things, drag them about, and
  click one to set its height, its feed direction and its wheels. Fields take `34 1/2`, `34½`, `8'-6"`,
  `8 feet 6 inches` or `900 mm`, and nothing negative. With a keyboard, Tab to a thing, and press the
  arrows to move it or Enter to measure it. One finger drags, and two zoom the plan wherever they land.
  A second finger calls off a drag, even if it lands off the plan.
- **Choose a board and a machine.** The board slides through on the plan, in the side view and in 3D.
  A size that's typed under *Exact size* is taken at Enter, or at a click or a tap anywhere else, which
  then does its own job for that board. One that won't do is pointed out, and Escape drops it.
- **Go longer.** *Roll aside* shows the blockers pushed over to a wall, and *Roll out* where a machine
  with wheels could be used. Neither changes your plan. *Find a spot* moves the machine to where the
  board fits.

The plan is saved in the browser, and can be saved to a file or printed. Undo goes back 200 steps,
until the page is reloaded. A tab that has missed another tab's change shows the newer plan, and asks
you to make your change again.

The plan that *Start with an empty garage*, *Load the example* or *Open a plan* replaces is kept. The
File menu offers *Bring back my last plan*, in every tab and after a reload, whenever that differs
from the one shown. Bringing it back is a replacement too, so the two swap, and so is undoing or
redoing that. Redoing a replacement other than a Bring back doesn't keep the plan that it replaces. An
unchanged example or empty garage is never kept, and nothing else changes what's kept.

If there's no room to keep your plan, it isn't replaced, and Undo and Redo stay as they were. A Bring
back that would leave one of the two plans unsaved is refused too. A browser that has no plan of yours
saved, and can't save the new one, still replaces a plan, and keeps yours until a reload.

If the saved plan can't be read, the page shows the example and a warning, whose button saves that
text to a file, unchanged. The warning goes at your first change.

## The rules that it keeps

1. Something blocks a board only if it reaches into the board's path at that height. The board passes
   over what's level with the table or lower, and under what hangs clear.
2. The operator's standing room is always part of the check. It's a square of at least 45 cm, from the
   floor up to 6 ft 6 in, and even a low thing in it stops every board.
3. The list of things to move names each real blocker once, and never anything fixed.
4. A board leaves the room only by a door or a window that's open and that boards may use, and only as
   far as the clear space beyond it goes.
5. The last plan of your own that you replaced can be brought back, even after a reload. Full storage
   never loses a saved plan that could otherwise have been brought back.
6. Find a spot says that there's no spot only when there's none.
7. Roll aside moves or turns only the blockers with wheels, never into anything, and never changes your
   plan. A blocker gets a quarter turn only if it has no place as it faces.
8. The side view only says in red that a thing is too tall or too low if it's in the sample's path.
   Anything else at the board's height is "out of reach". Its labels never overlap. Where they can't
   all fit, the blockers' are kept first, and then those nearest the cutter.
9. Labels on the plan never overlap. Where they can't all fit, the picked thing's is kept first, then
   the machines', and then the blockers'. The doors' signs count as labels, and come next.
10. A machine with wheels can be rolled out to a working spot. That's any position and heading that's
    inside the walls, and not in anything fixed or a side door's walkway. The operator's side stays as
    it's set, and other machines' lanes don't matter.
11. The rolled-out length is exact: that board goes through at some working spot, and one that's an inch
    or a centimeter longer goes through at none. It's shown if it beats the longest after rolling things
    aside. The other figures and the shared space count everything where it's parked.
12. Rolling out moves only the machine and its real blockers, each named once, never anything fixed and
    never into anything. It never changes your plan. The spot needs nothing else moved whenever there's
    such a spot. It's a near one, on the grid if there's room, and the machine only turns to save 3 ft.
13. An answer about rolling out is never shown once it's out of date. A new one waits for a drag to end.
    Until it comes, the row says "checking…", and the badge and the sentence are for the machine where
    it's parked.
14. A blocker is pushed straight across, at right angles to the board's path, until it touches a wall
    exactly. It takes the shorter push, and in a tie goes down the plan or to the right. It keeps its
    distance along the path, and faces as it did. A garage door or a window counts as wall, open or
    shut. Roll out parks its blockers the same way, by the path at the working spot.
15. A blocker is never parked in anything, in the standing room, in a side door's walkway or within
    2 in of the board's path. That comes before rule 14.
16. Zooming or switching units never changes your plan, or whether a board goes through.
17. If you put a machine where Roll out says, it's in nothing fixed, and the board goes through once the
    things that it names are out of the way. The figures are in sixteenths or in whole millimeters,
    unless neither one next to the spot would do. Then that figure has the decimals that it needs.

The brief and the tickets left these open, so they were decided here:

- If rule 15 rules out the shorter push, a blocker takes the longer one. If it rules out both, the
  blocker goes to the nearest free place against either of those two walls, or else against an end wall.
  It's only left on the open floor, as near as it can be, if no wall has room for it as it faces. One
  that has to be turned chooses its place in the same order.
- The side view draws a blocker faintly once it's rolled out of the lane, since the board passes beside it.
- The whole board has to pass the cutter, so it needs its own length on both sides. That goes for a
  miter saw too, where it lets you cut anywhere along the board.
- Everything is square to the walls, so a machine can't be set on a diagonal.
- A thing is a solid box. A machine has a second box on its table for its fence or head. Where that
  box, the lane and the operator are is fixed for each kind of machine, in rules/catalog.stet.
- The operator stays in one square, and doesn't walk along with the board.
- A board that's wider than a machine takes doesn't go through it at any length.
- Two machines share space where their lanes or standing rooms overlap as seen from above, and nothing
  reaches into either. So the air over a low bench counts.
- Longest boards are rounded down, to an inch or a centimeter. They leave no other slack, and say
  nothing about supporting a board. Nothing is listed to roll aside for a gain that rounds away.
- A typed height that's the figure shown for another thing's top or underside, or for a sill, is made
  exactly that height, so a table typed as 86.4 cm is level with a 34 in saw. If the saw is added
  afterward, it takes the table's height, so long as the two are shown alike in both units.
- A machine's widest board is the most that its typed figure could stand for, and a board's width is
  the least. So a machine that's set to 33 cm takes a 13 in slab, whichever was chosen first.
- Entering a height or a width again, just as it's shown, matches it afresh. That mends an older plan.
  A thing's position that's typed again is taken exactly, though it was a hair off that figure before.
- No two things or doors have the same name, whatever its case, its spacing or any characters that
  aren't drawn. If a saved plan repeats one, it still opens, and the repeat is numbered, as in Cart 2.
  Something with a blank name is named after its kind.
- If every working spot needs something moved, the nearest is chosen, however much that is.
- A label in a crowd may move a little way from its thing before it's left out.
- If two doors are put in the same place, a board can only use it if it can use both.

## Limits

- A plan holds 60 things and 8 doors, in a garage of up to 15 m each way.
- A browser that's killed may lose its last saves. *Save to a file* is the backup.
- One plan is kept.
- A machine doesn't limit a board's thickness, so a 12 in beam goes through any of them.
- Shared space is counted for things where they stand, so the floor under a blocker isn't in it.
- Roll aside parks things one at a time, nearest first. So one may miss a place by a wall, or be left
  without any, that it could have had in another order.
- No route is looked for, either for a machine that's rolled out or for what's rolled aside. So a place
  may be hard or impossible to reach, and a push to a wall may pass through something on its way.

## What's proved

These hold for every plan. They say that an answer is right whenever one is worked out, and nothing
about what the page draws or saves. The claims are in site/src/rules.

### Boards

- **The longest board is exact** (clearance.stet). Every board up to that length is narrow enough for
  the machine, and has a clear path and clear standing room, and no longer one does. The same goes for
  the longest board after rolling, with only the fixed things left. Nothing is left out of the check
  but the machine itself.
- **Things are where their measurements say** (item.stet), whichever way they face. A machine's head
  stands on its table, and doesn't hang over the edge.
- **Height decides** (lane.stet). The path is exactly the space that the board slides through, on the
  machine's table. Something wholly below or above it matters only if it's in the standing room.
- **The operator has room at the machine** (lane.stet). The standing room is always a whole square, from
  the floor up, on the operator's side. It touches the table or the board's edge, and is in neither.
- **The only ways out are doors that are open and allow boards** (garage.stet), within their frames
  and as far as their clear space goes.
- **The list of things to move is right** (clearance.stet, run.stet). It has every blocker with wheels,
  each once, and nothing else. It's nearest first, and no two of its names are alike. For the sample
  board, moving them is enough, and no list is offered if something fixed would stop the board anyway.
- **The steps to a longer board are exact** (rungs.stet). Each is a whole number of inches or
  centimeters, and is longer than the last. Its board goes through once you move the things on that
  step and those before it, and one that's an inch or a centimeter longer doesn't. Nothing is listed
  sooner than it has to move, and the last step is the longest board after rolling.
- **The sliding board agrees with the report** (travel.stet). It goes all the way exactly when the
  sample fits, and a board that can start never slides into anything.
- **A thing is called too tall or too low exactly when it's in the sample's path** (passing.stet). One
  that's called out of reach is in the way of some longer board. The amounts are only tested.

### Rolling aside and rolling out

These are about where things end up. None says that there's a way to wheel them there.

- **Roll aside lets the board through** (parking.stet), unless something fixed stops it. It moves the
  blockers with wheels and nothing else, perhaps with a quarter turn. Each is parked inside the walls
  and in nothing else, or is left with no place and taken off the plan.
- **A blocker goes to a wall if it has a free place there** (parking.stet, pushing.stet). It goes
  straight across if it can, touches the wall exactly, and faces as it did. Of two such places it takes
  the nearer, or in a tie goes down or to the right. With neither, it goes elsewhere along one of those
  two walls, or else against an end wall.
- **A blocker is only turned if it has no free place as it faces** (parking.stet). The search for
  one blocker's place misses none, turned or not.
- **The rolled-out length is exact** (rolling_out.stet, clearance.stet). Every board up to that length
  goes through at some working spot, with only the fixed things left, and no longer one does at any. The
  figure is that length rounded down, and is given just when it beats the one after rolling things aside.
- **A working spot is found whenever the sample has one** (rolling_out.stet), and the sample goes
  through there. It needs nothing else moved if there's any such spot.
- **Rolling out moves only the machine and its real blockers** (parking.stet, run.stet). They're just
  the things with wheels in its place, the path or the standing room, each once, with those in its place
  first and then the nearest. The machine ends up in nothing, each blocker is parked as Roll aside parks
  it, and the board then goes through.
- **Rounding a working spot doesn't spoil it** (rolling_out.stet). If the machine is in nothing and the
  board goes through, that's still so at the rounded spot, which is within a millimeter or a sixteenth.
  A distance is only left finer if neither rounding would do. That it's given the plan without the
  blockers, and that the written figures read back exactly, are only tested.

A place isn't counted as free if another blocker starts or ends in it. So with several blockers, one may
take the longer push, be turned or get no place, though there was a better way to park them all. Nor is
a place free if it's in the standing room, in a side door's walkway or within 2 in of the path, measured
sideways. That just those three are kept clear is only tested.

### Find a spot

- **It only moves or turns its machine, or changes its operator's side** (better_spot.stet).
  Everything else stays as it was.
- **It only says that there's no spot when there's none** (better_spot.stet), however tight the fit.
  A spot is inside the walls, isn't in anything or in a side door's walkway, and lets the board through
  with nothing rolled aside. It costs no other machine any of that board's length where that machine
  is parked, but it may shorten the board that one takes when it's rolled out.

### The plan

- **No shared floor is counted twice** (sharing.stet). A share is exactly the empty floor that two
  machines both use for the sample board, and no such pair is left out. The order of the shares, and
  what goes in the two totals, are only tested.
- **A plan's things have different names, and stay inside the walls** unless they're bigger than the
  room (shop.stet). Numbering a saved plan's repeated names changes nothing else in it.
- **Moving a thing one way leaves its other distance as it was** (moving.stet). That leaves out a thing
  that's dragged while it's shown rolled aside or rolled out.
- **A typed widest board takes every width that's shown as its figure** (length.stet), whether that's
  the present board's or any number of sixteenths. Likewise a typed width is within every such limit.
  Either is still shown as it was typed. That the fields use these is only tested.
- **Leveling puts a thing on the floor at one of the heights that look like its own** (leveling.stet).
  It moves a top or an underside by less than a millimeter, and changes nothing else. Which heights look
  alike is only tested. So are sills, things that hang, and that it's done when something is added or a
  height is typed.
- **A side door's walkway is the floor in front of it** (placing.stet), however high its sill is.
- **Labels are given spaces that don't overlap** (labeling.stet), on the plan and in the side view.
  That the text stays in its space, and which labels come first, are only tested.

## What's checked as it runs

- That the place which Find a spot offers really is a spot is checked on every call, and the proof is
  only that this can't be skipped. A place that failed the check would be a bug, and nothing would move.
- A saved plan is refused if two things or two doors have one id, if a thing is outside the walls, or
  if it's over a limit. A door that's past the end of its wall is let in, and leads nowhere.

## What's only tested

- The figures that the claims take as given: each kind's lane, head and stance in rules/catalog.stet,
  the 6 ft 6 in of headroom, the least standing room, and a walkway's depth and height.
- Which names count as alike or as blank. The claims and the code share `look_of` in rules/naming.stet.
- That a place is a near one. Find a spot and Roll out are compared with a slow search of a grid, in
  drawn garages. That a working spot is on the grid, and when it's turned, have examples. Parking is
  tried on drawn clutter for every kind of machine, heading and side. That a blocker with no straight
  push gets the nearest place of its kind is compared with a slow search too. Where a turned one goes
  has examples.
- The two totals of shared space, which are compared with a count of the floor's square inches.
- Where a dragged thing or door lands, turning and resizing, and where a new thing goes. That a pinch
  zooms and changes nothing is tested with emulated fingers, and not on a real phone.
- That no change is saved over another tab's, and that a typed figure is kept whatever is pressed next.
- That rolling out leaves the saved plan alone, and that no answer about it is shown out of date.
- Which plan is kept, which is compared with a model over shuffled steps in two tabs. So is what full
  storage refuses, and that it loses no saved plan.
- Reading and writing lengths, the wording, and everything that the page draws or does. That includes
  giving the rules the current plan, and rolling things back when it changes. Page tests read back the
  figures, the lists and the drawings' coordinates, and compare them with answers that were worked out
  by hand.

## The code

In site/src, rules/ has the geometry and the checks, and model/ has the 3D drawing's shapes. Neither
has vars or views. state/ has what the page remembers, and views/ has what it shows. The search for
working spots runs in a worker (state/working_spots.stet), so that it never holds up a drag.

It uses Stet's look, data_table, zoomable, gestures, undo, uploads, icons, dialog, menus, tabs, toasts,
tooltips and shortcuts. It leaves out extra/panes, since the drawings and the panel become one
scrolling column on a phone, and panes only divide a fixed space. The 3D model uses gestures and not
zoomable, since a drag there turns it.
