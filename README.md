# Small Workshop Feed Paths

This is a planner for a garage workshop, where there's rarely room for a long board on both sides of a
saw. It sends a board through each machine at the height of that machine's table. Then it shows the
longest board that each can take, what has to be rolled aside for a longer one, and which machines
share the same empty space.

It's a web page with no server, written in Stet. Stet's pages are experimental, and this one has only
been tried in Chromium. The commands need Node 22.15 or later, and the tests also need Chromium.

    stet run --watch    # serves the page
    stet test           # runs the tests
    stet prove          # proves the claims
    stet release        # writes the site to site/dist

## An example

1. Run `stet run --watch`, and open http://127.0.0.1:8080. On a first visit, the page shows an example
   garage, and sends an 8 ft 2×8 plank through its table saw. The board stops at the planer.
2. Find the Table saw's row under *Longest boards*. It takes **7 ft 5 in** as the garage is, and
   **13 ft 3 in** after rolling. The row names the one thing to roll aside, which is the **Planer**.
3. Read the sentence under the plan. It says "The 8 ft board goes through once you roll aside Planer."
4. Press *Roll aside*. The planer rolls to the top wall, and the sentence becomes "With Planer rolled
   aside, the 8 ft board goes through." Press *Roll back* to put it back.
5. Click the Outfeed table, type `35` as its height, and press Enter. It's now an inch taller than the
   saw, so the saw's longest board falls to **1 ft 3 in**. Press *Undo* to take that back.

## Using it

- **Lay out your garage.** Change the example, or choose *Start with an empty garage* from the File
  menu. Add things, drag them about, and click one to set its height, its feed direction and its wheels.
  Fields take `34 1/2`, `34½`, `8'-6"`, `8 feet 6 inches` or `900 mm`, and nothing negative.
- **Use a keyboard or your fingers.** Tab to a thing, and press the arrows to move it or Enter to
  measure it. One finger drags, and two zoom the plan wherever they land. A second finger calls off a
  drag, even if it lands off the plan.
- **Choose a board and a machine.** The board slides through on the plan, in the side view and in 3D.
  A size that's typed under *Exact size* is taken at Enter, or at a click or a tap anywhere else, which
  then does its own job for that board. A size that won't do is pointed out, and Escape drops it.
- **Go longer.** *Roll aside* shows the things that block the board pushed over to a wall. *Roll out*
  shows where a machine with wheels could be used. *Find a spot* moves a machine to where the board fits.
- **Keep your work.** The plan is saved in the browser, and can be saved to a file or printed.

## The rules that it keeps

### Boards

1. Something blocks a board only if it reaches into the board's path at that height. The board passes
   over what's level with the table or lower, and under what hangs clear.
2. The whole board has to pass the cutter, so it needs its own length on both sides. That goes for a
   miter saw too, where it lets you cut anywhere along the board. A board that's wider than a machine
   takes doesn't go through it at any length.
3. The operator's standing room is always part of the check. It's a square of at least 45 cm, from the
   floor up to 6 ft 6 in, and even a low thing in it stops every board. The operator stays in that
   square, and doesn't walk along with the board.
4. A board leaves the room only by a door or a window that's open and that boards may use, and only as
   far as the clear space beyond it goes. If two doors are in the same place, both have to allow it.
5. A thing is a solid box that's square to the walls. A machine has a second box on its table for its
   fence or head. Where that box, the lane and the operator are is fixed for each kind of machine, in
   rules/catalog.stet.
6. Longest boards are rounded down to an inch or a centimeter. They leave no other slack, and say
   nothing about supporting a board.
7. The list of things to move names each real blocker once, and never anything fixed. Nothing is listed
   for a gain that rounds away.
8. Two machines share space where their lanes or standing rooms overlap as seen from above, and nothing
   reaches into either. So the air over a low bench counts.
9. Find a spot says that there's no spot only when there's none.

### Rolling aside and rolling out

10. Neither Roll aside nor Roll out changes your plan. They move only the real blockers that have
    wheels, each named once, and the machine that's rolled out.
11. A blocker is never parked in anything, in the standing room, in a side door's walkway or within
    2 in of the board's path. Of the places that are left, it takes the first of these that it can:
    - It's pushed straight across, at right angles to the path, until it touches a wall exactly. It
      takes the shorter push, and in a tie goes down the plan or to the right.
    - It goes to the nearest free place against either of those two walls.
    - It goes to the nearest free place against an end wall.
    - It's left on the open floor, as near as it can be.

    A garage door or a window counts as wall, open or shut. A blocker faces as it did unless it has no
    place that way. Then it gets a quarter turn, and chooses in the same order. Roll out parks its
    blockers by this rule too, going by the path at the working spot.
12. A machine with wheels can be rolled out to a working spot. That's any position and heading that's
    inside the walls, and not in anything fixed or a side door's walkway. The operator's side stays as
    it's set, and other machines' lanes don't matter. The machine ends up in nothing.
13. Roll out chooses a spot that needs nothing else moved whenever there's one, and otherwise the
    nearest, however much has to move. The spot is a near one, on the grid if there's room, and the
    machine only turns to save 3 ft.
14. The rolled-out length is exact. That board goes through at some working spot, and one that's an inch
    or a centimeter longer goes through at none. It's shown if it beats the longest after rolling things
    aside. The other figures and the shared space count everything where it stands in your plan.
15. If you put a machine where Roll out says, it's in nothing fixed, and the board goes through once the
    things that it names are out of the way. The figures are in sixteenths or in whole millimeters,
    unless neither one next to the spot would do. Then that figure has the decimals that it needs.
    **Set the feed direction before you type the figures,** since turning a machine moves it about its
    middle.
16. An answer about rolling out is never shown once it's out of date. A new one waits for a drag to end.
    Until it comes, the row says "checking…", and the badge and the sentence are for the machine where
    it stands.

### Figures, names and labels

17. The page shows lengths rounded and checks them exactly, so it makes those with the same figure match.
    - A typed height that's the figure shown for another top, underside or sill is made exactly that
      height. So in metric, a table typed as 86.4 is level with a 34 in saw. A saw that's added afterward
      takes the table's height, so long as the two are shown alike in both units.
    - A machine's widest board is the most that its typed figure could stand for, and a board's width is
      the least. So a machine that's set to 33 cm takes a 13 in slab, whichever was chosen first.
    - A height or a width that's entered again, just as it's shown, is matched afresh, which mends an
      older plan. A thing's position that's typed again is taken exactly, even if it was a hair off.

    A figure is matched in the units that the page is showing. **With the page in inches, a height typed
    as "86.4 cm" isn't matched to a 34 in saw that's already there.** Its field shows 34, and it's "a
    hair too tall" until you enter 34.
18. Zooming or switching units never changes your plan, or whether a board goes through.
19. No two things or doors have the same name, whatever its case, its spacing or any characters that
    aren't drawn. If a saved plan repeats one, it still opens, and the repeat is numbered, as in Cart 2.
    Something with a blank name is named after its kind.
20. The side view only says in red that a thing is too tall or too low if it's in the sample's path.
    Anything else at the board's height is "out of reach". A blocker that's been rolled out of the lane
    is drawn faintly, since the board passes beside it.
21. Labels never overlap, and one in a crowd may move a little way from its thing before it's left out.
    Where they can't all fit on the plan, the picked thing's is kept first, then the machines', then the
    blockers', and then the doors' signs. In the side view, the blockers' are kept first, and then those
    nearest the cutter.

### Saving

22. The last plan of your own that you replaced can be brought back, even after a reload. *Start with an
    empty garage*, *Load the example* and *Open a plan* each keep the plan that they replace. The File
    menu then offers *Bring back my last plan* in every tab, whenever that differs from the one shown.
    Bringing it back swaps the two, and so does undoing or redoing that. Redoing any other replacement
    doesn't keep the plan that it replaces. An unchanged example or empty garage is never kept, and
    nothing else changes what's kept.
23. Full storage never loses a saved plan that could otherwise have been brought back. If there's no
    room to keep your plan, it isn't replaced, and Undo and Redo stay as they were. A Bring back that
    would leave one of the two plans unsaved is refused too. A browser that has no plan of yours saved,
    and can't save the new one, still replaces a plan, and keeps yours until a reload.
24. Undo goes back 200 steps, until the page is reloaded. A tab that has missed another tab's change
    shows the newer plan, and asks you to make your change again.
25. If the saved plan can't be read, the page shows the example and a warning, whose button saves that
    text to a file, unchanged. The warning goes at your first change.

## Limits

- A plan holds 60 things and 8 doors, in a garage of up to 15 m each way. Nothing can be set on a
  diagonal.
- A machine doesn't limit a board's thickness, so a 12 in beam goes through any of them.
- Shared space is counted for things where they stand, so the floor under a blocker isn't in it.
- No route is looked for, either for a machine that's rolled out or for what's rolled aside. So a place
  may be hard or impossible to reach, and a push may pass through something fixed, even when the way to
  the other wall is clear.
- Roll aside parks things one at a time, nearest first, and one that has yet to move still takes up its
  place. So a blocker may miss a place by a wall, or be left without any, that it could have had in
  another order.
- The 2 in between a blocker and the path is only kept sideways. An outfeed table may be parked where
  the board slides along its top.
- Find a spot may shorten the board that another machine takes when it's rolled out, and doesn't say so.
  When it finds no spot, it speaks of other machines' way even if the garage is simply too short.
- A thing's height is measured from its underside, so giving it a gap underneath raises its top. If it
  then blocks a board, the side view says how much too low it hangs, and not how much too tall it is.
- Each step of an arrow key is a step to undo, so holding one down can use up all 200.
- After D duplicates a thing, the copy is picked, but the arrow keys still move the original.
- Backspace removes the picked thing even while the Add menu is open.
- Only one plan is kept. An example that you've changed at all counts as your own, so replacing it
  pushes out the plan that was kept before. If you undo back to a plan of yours and then redo its
  replacement, yours isn't kept again, and a reload may lose it.
- A browser that's killed may lose its last saves. Use *Save to a file* for a backup.

## What's proved

Stet's prover has shown that these hold for every plan. They say that an answer is right whenever
one is worked out, and nothing about what the page draws or saves. The claims are in site/src/rules.

### Boards

- **The longest board is exact** (clearance.stet). Every board up to that length is narrow enough for
  the machine, and has a clear path and clear standing room, and no longer one does. The same goes for
  the longest board after rolling, with only the fixed things left. Nothing is left out of the check
  but the machine itself.
- **Things are where their measurements say** (item.stet), whichever way they face. A machine's head
  stands on its table, and doesn't hang over the edge.
- **Height decides** (lane.stet). The path is exactly the space that the board slides through, on the
  machine's table. Something wholly below or above it matters only if it's in the standing room.
- **The operator has room at the machine** (lane.stet). The standing room is always a whole square, from
  the floor up, on the operator's side. It touches the table or the board's edge, and is in neither.
- **The only ways out are doors that are open and allow boards** (garage.stet), within their frames
  and as far as their clear space goes.
- **The list of things to move is right** (clearance.stet, run.stet). It has every blocker with wheels,
  each once, and nothing else. It's nearest first, and no two of its names are alike. For the sample
  board, moving them is enough, and no list is offered if something fixed would stop the board anyway.
- **The steps to a longer board are exact** (rungs.stet). Each is a whole number of inches or
  centimeters, and is longer than the last. Its board goes through once you move the things on that
  step and those before it, and one that's an inch or a centimeter longer doesn't. Nothing is listed
  sooner than it has to move, and the last step is the longest board after rolling.
- **The sliding board agrees with the report** (travel.stet). It goes all the way exactly when the
  sample fits, and a board that can start never slides into anything.
- **A thing is called too tall or too low exactly when it's in the sample's path** (passing.stet). One
  that's called out of reach is in the way of some longer board. The amounts are only tested.

### Rolling aside and rolling out

These are about where things end up. None says that there's a way to wheel them there.

- **Roll aside lets the board through** (parking.stet), unless something fixed stops it. It moves the
  blockers with wheels and nothing else, perhaps with a quarter turn. Each is parked inside the walls
  and in nothing else, or is left with no place and taken off the plan.
- **A blocker goes to a wall if it has a free place there** (parking.stet, pushing.stet). It goes
  straight across if it can, touches the wall exactly, and faces as it did. Of two such places it takes
  the nearer, or in a tie goes down or to the right. With neither, it goes elsewhere along one of those
  two walls, or else against an end wall.
- **A blocker is only turned if it has no free place as it faces** (parking.stet). The search for
  one blocker's place misses none, turned or not.
- **The rolled-out length is exact** (rolling_out.stet, clearance.stet). Every board up to that length
  goes through at some working spot, with only the fixed things left, and no longer one does at any. The
  figure is that length rounded down, and is given just when it beats the one after rolling things aside.
- **A working spot is found whenever the sample has one** (rolling_out.stet), and the sample goes
  through there. It needs nothing else moved if there's any such spot.
- **Rolling out moves only the machine and its real blockers** (parking.stet, run.stet). They're just
  the things with wheels in its place, the path or the standing room, each once, with those in its place
  first and then the nearest. The machine ends up in nothing, each blocker is parked as Roll aside parks
  it, and the board then goes through.
- **Rounding a working spot doesn't spoil it** (rolling_out.stet). If the machine is in nothing and the
  board goes through, that's still so at the rounded spot, which is within a millimeter or a sixteenth.
  A distance is only left finer if neither rounding would do. That it's given the plan without the
  blockers, and that the written figures read back exactly, are only tested.

A place isn't counted as free if another blocker starts or ends in it. So with several blockers, one may
take the longer push, be turned or get no place, though there was a better way to park them all. Nor is
a place free if it's in the standing room, in a side door's walkway or within 2 in of the path, measured
sideways. That just those three are kept clear is only tested.

### Find a spot

- **It only moves or turns its machine, or changes its operator's side** (better_spot.stet).
  Everything else stays as it was.
- **It only says that there's no spot when there's none** (better_spot.stet), however tight the fit.
  A spot is inside the walls, isn't in anything or in a side door's walkway, and lets the board through
  with nothing rolled aside. It costs no other machine any of that board's length where that machine
  is parked, but it may shorten the board that one takes when it's rolled out.

### The plan

- **No shared floor is counted twice** (sharing.stet). A share is exactly the empty floor that two
  machines both use for the sample board, and no such pair is left out. The order of the shares, and
  what goes in the two totals, are only tested.
- **A plan's things have different names, and stay inside the walls** unless they're bigger than the
  room (shop.stet). Numbering a saved plan's repeated names changes nothing else in it.
- **Moving a thing one way leaves its other distance as it was** (moving.stet). That leaves out a thing
  that's dragged while it's shown rolled aside or rolled out.
- **A typed widest board takes every width that's shown as its figure** (matching.stet), whether that's
  the present board's or any number of sixteenths. Likewise a typed width is within every such limit.
  Either is still shown as it was typed. That the fields use these is only tested.
- **Leveling puts a thing on the floor at one of the heights that look like its own** (matching.stet).
  It moves a top or an underside by less than a millimeter, and changes nothing else. Which heights look
  alike is only tested. So are sills, things that hang, and that it's done when something is added or a
  height is typed.
- **A side door's walkway is the floor in front of it** (placing.stet), however high its sill is.
- **Labels are given spaces that don't overlap** (labeling.stet), on the plan and in the side view.
  That the text stays in its space, and which labels come first, are only tested.

## What's checked as it runs

- That the place which Find a spot offers really is a spot is checked on every call, and the proof is
  only that this can't be skipped. A place that failed the check would be a bug, and nothing would move.
- A saved plan is refused if two things or two doors have one id, if a thing is outside the walls, or
  if it's over a limit. A door that's past the end of its wall is let in, and leads nowhere.

## What's only tested

- The claims take some figures as given, so those are only tested. They are each kind's lane, head and
  stance in rules/catalog.stet, the 6 ft 6 in of headroom, the least standing room, and a walkway's depth
  and height.
- Which names count as alike or as blank is only tested, since the claims and the code share `look_of`
  in rules/naming.stet.
- No claim says that a place is a near one. Find a spot and Roll out are compared with a slow search of
  a grid, in generated garages, and so is the place of a blocker that has no straight push. Parking is
  tried on generated clutter for every kind of machine, heading and side. There are examples of a working
  spot on the grid, of when a machine is turned, and of where a turned blocker goes.
- The two totals of shared space are compared with a count of the floor's square inches.
- Tests cover where a dragged thing or door lands, turning and resizing, and where a new thing goes. A
  pinch is tested with emulated fingers, and not on a real phone.
- Tests check that no change is saved over another tab's, and that a typed figure is kept whatever is
  pressed next.
- They also check that rolling out leaves the saved plan alone, and that no answer about it is shown
  out of date.
- Which plan is kept is compared with a model, over shuffled steps in two tabs. So is what full storage
  refuses, and that it loses no saved plan.
- Nothing is proved about reading and writing lengths, the wording, or what the page draws or does. That
  includes giving the rules the current plan, and rolling things back when it changes. Page tests read
  back the figures, the lists and the drawings' coordinates, and compare them with answers that were
  worked out by hand. One of them follows the example above.

## The code

In site/src, rules/ has the geometry and the checks, and model/ has the 3D drawing's shapes. Neither
has vars or views. state/ has what the page remembers, and views/ has what it shows. The search for
working spots runs in a worker (state/working_spots.stet), so that it never holds up a drag.
AGENTS.md says where a change to saving, dragging or typed figures belongs.

It uses Stet's look, data_table, zoomable, gestures, undo, uploads, icons, dialog, menus, tabs, toasts,
tooltips and shortcuts. It leaves out extra/panes, since the drawings and the panel become one
scrolling column on a phone, and panes only divide a fixed space. The 3D model uses gestures and not
zoomable, since a drag there turns it.
