# Reviews

## 2027-01-09, of dbb1735

Everything here was seen on the page, in Chromium. Positions are in inches from the left and top walls.
Unless a case says otherwise, the garage is 240 by 144 with no doors, the board is the 8 ft 2×8, and
things have their standard sizes and face right.

**Tried, and right.** The ticket's eight cases. 150 random garages with no doors, against a separate
model: every longest board agreed, before and after rolling, and none of 212 blockers missed a free
straight push. Three plans of 60 things and 8 doors, which took under 3 s in all. Dragging a machine
that's shown rolled aside. Shortcut keys in fields and in the help. Empty, cut-short and BOM-marked
files. The 3D view and the printed page. Two tabs and touch were read, and not tried.

### Bugs, worst first

**1. With the browser's storage nearly full, replacing a plan can lose it for good.**

- Input: save a plan of your own with two things, and fill the site's storage to within 100 characters
  of its limit. Choose *Load the example*, then *Start with an empty garage*, and reload.
- Right: your plan is either still shown or can be brought back. That's rule 5, and README.md also says
  "If the browser has room to save the new plan but not to keep yours, yours isn't replaced."
- Seen: the garage is empty, *Bring back my last plan* isn't offered, and your plan is nowhere in storage.
  The only warning was "Your changes couldn't be saved on this device", which suggests that the saved
  plan is untouched.
- It's lost too if, after *Load the example*, the space is freed and the Cart is moved an inch. *Bring
  back* is then offered until the reload, and gone after it.

**2. A blocker is kept from its wall by another blocker that's rolled away.**

- Input: Table saw at (105, 100), Tool chest at (170, 104), Dust collector at (180, 122). *Roll aside*.
- Right: Tool chest at (170, 126) and Dust collector at (180, 0). Those are the straight pushes that the
  ticket and rule 14 ask for, and rule 15 allows both together. Each goes there if it's the only blocker.
- Seen: Tool chest goes 104 in to (170, 0), though its place 22 in away ends up empty. Dust collector
  then goes to (198, 0), which isn't straight across.
- A worse case: Table saw at (105, 100), and then Shelves at (50, 126), Dust collector at (70, 98) and
  Car at (30, 24), added in that order. The page says "No place was found in the garage for Car", and
  takes it off the plan. With Car added before Dust collector, the very same garage has room for both,
  and Car goes to (30, 0). This case is older than the ticket.
- README.md's Limits admit that the order matters, but the ticket makes no such exception.

**3. In metric, a table typed as 86.4 cm blocks an 86.4 cm saw that's added after it.**

- Input: in an empty garage, in metric, add an Outfeed table. Type its height as 90 and then 86.4, and
  put it 350 cm from the left and 120 from the top. Add a Table saw, feeding right, at 270 and 120.
- Right: the board goes through, and the longest is 3.08 m. Both are labeled 86.4 cm, and README.md says
  "a table typed as 86.4 cm is level with a 34 in saw".
- Seen: the longest is 0.41 m, and the table is "a hair too tall". Typing 86.4 again changes nothing,
  though typing 86.40 mends it.
- Widths do the same. In the example, in metric, type the Jointer's widest board as 33, and then choose
  the Live-edge slab, which is shown as "7.6 × 33 cm". It "won’t go through. This machine takes boards
  up to 33 cm wide."

### For the owner to decide

- **A push can go through something fixed.** With Table saw at (105, 50), Tool chest at (170, 66) and a
  fixed Workbench, 90 long, at (150, 90), the chest goes through the bench to (170, 126). The way to the
  top wall is clear. In the random garages, 17 of 156 straight pushes went through something fixed.
  Should a push whose way is clear come first?
- **Find a spot can cost another machine its rolled-out board, and doesn't say so.** In a garage of 200 by
  84, put a Planer with wheels at (0, 0) and a Table saw at (170, 40). *Find a spot* moves the saw to
  (89, 40). The Planer goes from "8 ft 4 in rolled out" to 6 ft 5 in, and from "Roll out" to "Stopped".
- **Rule 15's 2 in is only kept sideways.** With Table saw at (105, 80), an Outfeed table with wheels at
  (69, 80) is parked at (69, 100), where the board slides along its top. The board does go through.
- **A nudged example pushes out your own plan,** since only one is kept. Choose *Load the example*, move
  the Cart an inch, choose *Start with an empty garage* and reload. *Bring back* gives the example.
- **Thickness isn't checked.** The example's Jointer says "Fits" for a board that's 12 in thick.
- **Backspace in the open Add menu removes the picked thing,** as when correcting a name that's being
  typed to find it there.
