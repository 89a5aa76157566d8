# Reviews

## 2027-01-08, of 23acb5e

Two bugs were found. Each case starts from the usual design, on its 18 in tile.

I read the code, and tried the page in Chromium by mouse, keyboard and emulated touch. These showed
nothing wrong:
- Both downloads of 12 bordered designs, nine with odd builds and poses, measured pixel by pixel. No
  band had a hole, spread too far or met another shape, across the edges either.
- 432 random drags, nudges, pins and settings in 27 designs, with a second tab open. After each, I
  checked the drawn shapes for spacing, counts, pins, lanes and rows, and after some, Undo and Redo.
- 99 crowded orders of 40 dogs. None panicked, and the slowest took 24 seconds.
- Odd numbers in a dog's fields, changing a setting during a long pack, and going back to a tab
  after another had changed the design.

### Bugs

**1. By touch, a number that's typed for one dog is lost, and the next dog that's tapped can move.**
- Input: on a touch screen (390 or 1,400 px wide), tap Dog 1, the Flat out at 14.6 in across and 5.8
  down. Type 9 in *Across*, and without pressing Enter, tap another dog.
- Right: Dog 1 goes to 9 in and is pinned, and the tapped dog is only chosen. That's what a mouse
  does. The README says that a press chooses a dog, and that every pinned dog is exactly where it
  was left.
- Seen: Dog 1 doesn't move, whichever of the other 14 is tapped, and nothing says so. A number typed
  in *Down* or *Turn* is lost too. Four of the 14 are themselves moved and pinned:
  - Dog 6, the Shrimp at 14.6 across and 9.7 down, jumps 5.6 in, to 9 across. It pushes three more
    dogs aside, and 39 fillers move.
  - Dogs 9, 10 and 14 each shift by 0.07 in. For Dog 14, the Roach at 11.5 and 1.2, 24 fillers move.
- It also moves a pinned dog, and loses pins. Press *Pin all* and ask for 10 dogs, which sets 5 pins
  aside. Tap Dog 1, type 9 in *Across*, and tap Dog 9, the Bagel at 10.5 and 7.2. That pinned Bagel
  shifts by 0.07 in, and the 5 pins are gone from the card and the saved design.

**2. When too few dogs are loose for the missing poses, the Dogs card gives advice that can't work.**
- Input: tick only Bagel, and ask for 6 dogs. Press *Pin all*, and unpin one. Tick Roach and Shrimp.
- Right: advice to unpin a dog, ask for more dogs or tick fewer poses. One loose dog can't be in two
  poses, however much room it has. With all six pinned, the card does advise unpinning.
- Seen: "The tile has no Shrimp. Try smaller dogs, less spacing or another toss." With dogs of 3.8
  in, no spacing and three more tosses, there's still no Shrimp, and it still advises smaller dogs or
  another toss.

### For the owner to decide

These follow the README, or aren't ruled out by it, but could cost someone cloth or work.
- **"Stripes: None" can hide a wide lane at three to one.** Ten dogs at 3.6 in, with no fillers, on
  toss 6, have a lane 0.9 in wide at that slant. That's five times the least that's reported. Of 15
  thin tiles that said "None", 8 had such a lane. Should that slant be looked at too?
- **"No gap is left" means at 24 turns.** With 40 bones and 40 socks, the tile holds 30 and 23. At
  other whole degrees, 4 more bones would fit, or 2 more socks. Should more turns be tried? On three
  tosses of 40 dogs, no other turn let in a dog.
- **Trying a border can lose pins.** Press *Pin all*, and set *Border* to 3, which sets 6 pins aside.
  Unpin any dog, and go back to 0. The 6 are forgotten, and only *Undo* brings them back, until a
  reload. Should the page warn first?
- **After *Pin all* and *Unpin all*, *Break up stripes* does nothing until the next toss.** Turn it
  off, press both, and turn it on. Nothing is pinned or was moved, yet the 3 rows stay, and are
  reported. Without those two presses it breaks them up. Should turning it on try again?
- **A refusal can go unsaid.** Press *Pin all*, choose Dog 1, type 9 in *Across*, and click another
  dog with the mouse. The move is rightly refused, but no notice of that is left on the page.
- **A slider's drag in one tab is many steps of *Undo* in another.** After *Legs* was dragged from 80
  to 4, the other tab's *Undo* gave 17. Each of those steps counts toward its 1,000.
