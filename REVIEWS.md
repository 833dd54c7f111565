# Reviews

## 2027-01-09, of dbb1735

Everything here was seen on the page, in Chromium. Positions are in inches from the left and top walls.
Unless a case says otherwise, the garage is 240 by 144 with no doors, the board is the 8 ft 2×8, and
things have their standard sizes and face right.

**Tried, and right.** The ticket's eight cases. 150 random garages with no doors, against a separate
model: every longest board agreed, before and after rolling, and none of 212 blockers missed a free
straight push. Three plans of 60 things and 8 doors, which took under 3 s in all. Dragging a machine
that's shown rolled aside. Shortcut keys in fields and in the help. Empty, cut-short and BOM-marked
files. The 3D view and the printed page. Two tabs and touch were read, and not tried.

### Bugs, worst first

**1. With the browser's storage nearly full, replacing a plan can lose it for good.**

- Input: save a plan of your own with two things, and fill the site's storage to within 100 characters
  of its limit. Choose *Load the example*, then *Start with an empty garage*, and reload.
- Right: your plan is either still shown or can be brought back. That's rule 5, and README.md also says
  "If the browser has room to save the new plan but not to keep yours, yours isn't replaced."
- Seen: the garage is empty, *Bring back my last plan* isn't offered, and your plan is nowhere in storage.
  The only warning was "Your changes couldn't be saved on this device", which suggests that the saved
  plan is untouched.
- It's lost too if, after *Load the example*, the space is freed and the Cart is moved an inch. *Bring
  back* is then offered until the reload, and gone after it.

**2. A blocker is kept from its wall by another blocker that's rolled away.**

- Input: Table saw at (105, 100), Tool chest at (170, 104), Dust collector at (180, 122). *Roll aside*.
- Right: Tool chest at (170, 126) and Dust collector at (180, 0). Those are the straight pushes that the
  ticket and rule 14 ask for, and rule 15 allows both together. Each goes there if it's the only blocker.
- Seen: Tool chest goes 104 in to (170, 0), though its place 22 in away ends up empty. Dust collector
  then goes to (198, 0), which isn't straight across.
- A worse case: Table saw at (105, 100), and then Shelves at (50, 126), Dust collector at (70, 98) and
  Car at (30, 24), added in that order. The page says "No place was found in the garage for Car", and
  takes it off the plan. With Car added before Dust collector, the very same garage has room for both,
  and Car goes to (30, 0). This case is older than the ticket.
- README.md's Limits admit that the order matters, but the ticket makes no such exception.

**3. In metric, a table typed as 86.4 cm blocks an 86.4 cm saw that's added after it.**

- Input: in an empty garage, in metric, add an Outfeed table. Type its height as 90 and then 86.4, and
  put it 350 cm from the left and 120 from the top. Add a Table saw, feeding right, at 270 and 120.
- Right: the board goes through, and the longest is 3.08 m. Both are labeled 86.4 cm, and README.md says
  "a table typed as 86.4 cm is level with a 34 in saw".
- Seen: the longest is 0.41 m, and the table is "a hair too tall". Typing 86.4 again changes nothing,
  though typing 86.40 mends it.
- Widths do the same. In the example, in metric, type the Jointer's widest board as 33, and then choose
  the Live-edge slab, which is shown as "7.6 × 33 cm". It "won’t go through. This machine takes boards
  up to 33 cm wide."

### For the owner to decide

- **A push can go through something fixed.** With Table saw at (105, 50), Tool chest at (170, 66) and a
  fixed Workbench, 90 long, at (150, 90), the chest goes through the bench to (170, 126). The way to the
  top wall is clear. In the random garages, 17 of 156 straight pushes went through something fixed.
  Should a push whose way is clear come first?
- **Find a spot can cost another machine its rolled-out board, and doesn't say so.** In a garage of 200 by
  84, put a Planer with wheels at (0, 0) and a Table saw at (170, 40). *Find a spot* moves the saw to
  (89, 40). The Planer goes from "8 ft 4 in rolled out" to 6 ft 5 in, and from "Roll out" to "Stopped".
- **Rule 15's 2 in is only kept sideways.** With Table saw at (105, 80), an Outfeed table with wheels at
  (69, 80) is parked at (69, 100), where the board slides along its top. The board does go through.
- **A nudged example pushes out your own plan,** since only one is kept. Choose *Load the example*, move
  the Cart an inch, choose *Start with an empty garage* and reload. *Bring back* gives the example.
- **Thickness isn't checked.** The example's Jointer says "Fits" for a board that's 12 in thick.
- **Backspace in the open Add menu removes the picked thing,** as when correcting a name that's being
  typed to find it there.

## 2027-01-09, of d6c0e3b

This one looked where the review above didn't, and uses the same conventions. The code hasn't changed
since then, so that review's bugs are still open. Everything was seen on the page, in Chromium. Touch
was emulated, on a screen of 390 by 800.

**Tried, and right.** 180 random garages with doors and windows, in both units, against a separate model.
All 584 machines' longest boards agreed, before and after rolling, and so did the totals of shared space.
A search of a 5 in grid never beat a rolled-out length. In 334 uses of *Find a spot*, every spot was good,
and the grid had none where the page found none. Two tabs: a change during a drag or while typing, *Bring
back* from the other tab, a frozen tab, and coming back by the Back button. Dragging with one finger, and
tapping another thing while typing. Odd ways of writing a length. *Find a spot* and *Add* among 59 things,
which each took under half a second.

### Bugs, worst first

**1. A typed board size is thrown away when you click outside its popup.**

- Input: in the example, choose Jointer in the report. Open *Exact size*, type 120 as the length, and
  click *Feed again* without pressing Enter.
- Right: "The 10 ft board won’t go through", since the Jointer's longest is 8 ft 6 in. That's the answer
  if you press Enter, or click another field, the ruler or a thing on the plan. The Edit tab keeps a
  typed figure when you click a button, and the popup has no OK button to suggest that it's different.
- Seen: the 120 is dropped with no warning, and the page says "The 8 ft board goes through." A click on
  a machine in the report, the side view or the sentence does the same, and so does a tap on a phone.
- A width is easier to miss, since the sentence doesn't give it. Type 10 as the width and click the
  sentence. The 8 in Jointer still says "The 8 ft board goes through."

**2. Pinching to zoom moves a machine, and saves the move.**

- Input: in the example, on a phone, put one finger on the floor at (115, 100) and another on the Table
  saw at (185, 100). Spread each by 40 pixels, and lift the one on the saw first.
- Right: the drawing zooms, as it does with both fingers on bare floor, and the plan is unchanged.
- Seen: nothing zooms. The saw moves from (170, 78) to (204, 78), and that's saved with no message. Its
  row goes from 7 ft 5 in and "Roll 1" to 10 ft 3 in and "Fits". Undo is the only way back.
- It's the same whichever finger lands first, or with the other finger on the Outfeed table. If the other
  finger lifts first, nothing is saved, but nothing zooms either.

**3. In metric, the position that Roll out gives may not take the board.**

- Input: in a garage of 192 by 144, put a Planer with wheels at (0, 60). Switch to metric, and press *Roll
  out*. It says that the board goes through, and "Put Planer 205.7 cm from the left wall and 1.52 m from
  the top wall". Type those two figures into the Planer's fields.
- Right: "Fits", as in inches, where typing its 6 ft 9 in and 5 ft works. The page shouldn't turn down the
  position that it has just given.
- Seen: the row says 2.43 m and "Roll out", and the sentence is "The 243.8 cm board goes through once you
  roll out Planer."
- In the random garages, the model turned down 43 of 471 such positions, all in metric. Most were for a
  machine's longest rolled-out board. Each was less than a millimeter from a good spot, but at some of
  them no board goes through at all.

**4. Holding an arrow key uses up Undo.**

- Input: in the example, remove the Cart. Click the Dust collector, and hold the right arrow until it has
  gone 205 in. Then undo as far as it goes.
- Right: the Cart comes back. README.md says "Undo takes back changes until the page is reloaded", and
  its Limits have no exception.
- Seen: each inch is a step, and Undo stops after 200. The Dust collector is left 5 in from where it
  began, and the Cart is gone for good.

### For the owner to decide

- **Redo can replace your plan without keeping it.** From a plan of your own, choose *Start with an empty
  garage*, add a Planer and choose *Load the example*. Undo three times, so that your plan is shown, then
  redo once and reload. The garage is empty, and the plan that's kept is the Planer alone. README.md says
  that nothing else changes what's kept, but rule 5 reads as if yours would be.
- **After D, the arrows move the original.** Click the example's Cart, and press D and then an arrow.
  Cart 2 is picked and is in the Edit tab, but Cart still has the focus, and it's Cart that moves.
- **A gap underneath raises a thing's top.** With Table saw at (105, 50) and a 34 in Workbench at (150, 56),
  the board goes through. Give the bench a 6 in gap underneath, and its Height still says 34, but its top
  is at 40. The form doesn't say that Height is from the underside. The side view then calls the bench
  "29 1/2 in too low", where "6 in too tall" would be the useful figure.
- **Find a spot blames other machines when there are none.** With only a Table saw, in a garage of 150 by
  144, it says that no spot was found "without getting in another machine’s way". The room is too short.
