# Reviews

## 2027-01-08, of 23acb5e

Two bugs were found. Each case starts from the usual design, on its 18 in tile.

I read the code, and tried the page in Chromium by mouse, keyboard and emulated touch. These showed
nothing wrong:
- Both downloads of 12 bordered designs, nine with odd builds and poses, measured pixel by pixel. No
  band had a hole, spread too far or met another shape, across the edges either.
- 432 random drags, nudges, pins and settings in 27 designs, with a second tab open. After each, I
  checked the drawn shapes for spacing, counts, pins, lanes and rows, and after some, Undo and Redo.
- 99 crowded orders of 40 dogs. None panicked, and the slowest took 24 seconds.
- Odd numbers in a dog's fields, changing a setting during a long pack, and going back to a tab
  after another had changed the design.

### Bugs

**1. By touch, a number that's typed for one dog is lost, and the next dog that's tapped can move.**
- Input: on a touch screen (390 or 1,400 px wide), tap Dog 1, the Flat out at 14.6 in across and 5.8
  down. Type 9 in *Across*, and without pressing Enter, tap another dog.
- Right: Dog 1 goes to 9 in and is pinned, and the tapped dog is only chosen. That's what a mouse
  does. The README says that a press chooses a dog, and that every pinned dog is exactly where it
  was left.
- Seen: Dog 1 doesn't move, whichever of the other 14 is tapped, and nothing says so. A number typed
  in *Down* or *Turn* is lost too. Four of the 14 are themselves moved and pinned:
  - Dog 6, the Shrimp at 14.6 across and 9.7 down, jumps 5.6 in, to 9 across. It pushes three more
    dogs aside, and 39 fillers move.
  - Dogs 9, 10 and 14 each shift by 0.07 in. For Dog 14, the Roach at 11.5 and 1.2, 24 fillers move.
- It also moves a pinned dog, and loses pins. Press *Pin all* and ask for 10 dogs, which sets 5 pins
  aside. Tap Dog 1, type 9 in *Across*, and tap Dog 9, the Bagel at 10.5 and 7.2. That pinned Bagel
  shifts by 0.07 in, and the 5 pins are gone from the card and the saved design.

**2. When too few dogs are loose for the missing poses, the Dogs card gives advice that can't work.**
- Input: tick only Bagel, and ask for 6 dogs. Press *Pin all*, and unpin one. Tick Roach and Shrimp.
- Right: advice to unpin a dog, ask for more dogs or tick fewer poses. One loose dog can't be in two
  poses, however much room it has. With all six pinned, the card does advise unpinning.
- Seen: "The tile has no Shrimp. Try smaller dogs, less spacing or another toss." With dogs of 3.8
  in, no spacing and three more tosses, there's still no Shrimp, and it still advises smaller dogs or
  another toss.

### For the owner to decide

These follow the README, or aren't ruled out by it, but could cost someone cloth or work.
- **"Stripes: None" can hide a wide lane at three to one.** Ten dogs at 3.6 in, with no fillers, on
  toss 6, have a lane 0.9 in wide at that slant. That's five times the least that's reported. Of 15
  thin tiles that said "None", 8 had such a lane. Should that slant be looked at too?
- **"No gap is left" means at 24 turns.** With 40 bones and 40 socks, the tile holds 30 and 23. At
  other whole degrees, 4 more bones would fit, or 2 more socks. Should more turns be tried? On three
  tosses of 40 dogs, no other turn let in a dog.
- **Trying a border can lose pins.** Press *Pin all*, and set *Border* to 3, which sets 6 pins aside.
  Unpin any dog, and go back to 0. The 6 are forgotten, and only *Undo* brings them back, until a
  reload. Should the page warn first?
- **After *Pin all* and *Unpin all*, *Break up stripes* does nothing until the next toss.** Turn it
  off, press both, and turn it on. Nothing is pinned or was moved, yet the 3 rows stay, and are
  reported. Without those two presses it breaks them up. Should turning it on try again?
- **A refusal can go unsaid.** Press *Pin all*, choose Dog 1, type 9 in *Across*, and click another
  dog with the mouse. The move is rightly refused, but no notice of that is left on the page.
- **A slider's drag in one tab is many steps of *Undo* in another.** After *Legs* was dragged from 80
  to 4, the other tab's *Undo* gave 17. Each of those steps counts toward its 1,000.

## 2027-01-08, a second review, of 7ad945f

Three more bugs were found. The code is the same, so the two above still stand. Each case starts
from the usual design.

I tried the built page in Chromium, where the first review hadn't looked: short windows, the pose
editor, saving that fails, and whole pictures. Touch was emulated. These showed nothing wrong:
- Eight designs in random colors, with every pattern and border. Each PNG matches its SVG, apart
  from specks under 4 pixels wide. So does *One tile*, drawn at the PNG's size for 8 and 13 in. For
  18 and 24 in it has some larger specks, which I didn't trace.
- The 152 balls in those tiles. Each went into a gap whose radius, measured from the drawn shapes,
  was within one cell of the largest.
- 450 presses on drawn dogs, some in another repeat. Each chose the right dog.
- 32 poses with every joint at a limit, looked at for holes, and 18 orders of 40 dogs with their
  legs spread wide. The slowest took 11 seconds.
- Full storage, which the page reports, a saved design that's cut short, a slow or frozen second
  tab, and a server that has gone away.
- A held arrow key, a drag that ends outside the preview, and typing while a tile is packed.

### Bugs

**1. On a large phone that's turned sideways, *One tile* shows no cloth at all.**
- Input: open the page on a touch screen of 915 by 412 px. The cloth is missing at 926 by 428, 932
  by 430 and 956 by 440 too.
- Right: the tile can be seen and its dogs pressed, by scrolling if need be. At 896 by 412 it's 227
  px tall, and the page scrolls.
- Seen: the preview is 0 px tall, and scrolling doesn't bring it back, though the page says "Press
  on a dog to choose it." At 915 by 412, the cards and the *Across*, *Down* and *Turn* fields lie on
  top of each other, and *By the yard* is 58 px tall.
- With a mouse, a window of 911 by 433 px has a preview 24 px tall. That's about a laptop 1,366 px
  wide, zoomed to 150%.

**2. Canceling a drag in the pose editor can throw away everything that *Redo* held.**
- Input: under Poses, drag Roach's nose, and then Bagel's. Press *Pin all*, and then *Undo*. Pick
  Roach again, start to drag its nose, and press Escape before letting go.
- Right: nothing has changed, so *Redo* still brings back the 15 pins, and *Undo* takes back Bagel's
  nose. That's what happens if the canceled drag is on Bagel.
- Seen: the pose and the tile are as they were, but *Redo* is disabled, and the pins can't be got
  back. The next *Undo* changes nothing that can be seen.

**3. For a row of pinned dogs, the Stripes card gives advice that can't work.**
- Input: choose Dog 1, a Flat out, type 7.4 in *Down*, and press Enter. Pin the Flat out at 6.6 in
  across and 7.4 down.
- Right: advice to move or unpin one of the two, since no toss or setting moves a pinned dog.
  Unpinning the second and tossing again does give "Stripes: None".
- Seen: "Found 1 row of one pose. Try fewer dogs or another toss." The row and the advice are still
  there after each of six tosses, and at every *How many* from 14 down to 3. This is like the first
  review's second bug, on another card.

### For the owner to decide

- **A click on a pose's ring that slips by one pixel deals every loose dog again.** Press Roach's
  *Neck* ring 6 px from its center, as if to choose it for the arrow keys, and slip. The ring jumps
  to the pointer, the neck bends 10 degrees, and no shape stays where it was. *Undo* mends it.
  Should a ring allow for a slip, as a dog on the cloth does?
- **Scrolling on a phone can turn and pin a dog.** Tap Dog 1, and swipe up from the left of the
  *Turn* slider. The page scrolls, and the dog goes from 181 degrees to 39 and is pinned. A swipe
  from *Legs* changed that from 80 to 9. Should a swipe that scrolls leave a slider alone?
- **A roomy tile can drop a ticked pose.** Pin Dog 13, a Flat out, and ask for 6 dogs. There's no
  Shrimp until the next toss. The card says so, but the README speaks only of crowded tiles. Should
  lowering *How many* keep one of each pose?
- **A click just after a typed number can do nothing.** Choose Dog 1, type 9 in *Across*, and click
  *Download SVG* or *Pin all* without pressing Enter. The dog moves, but there's no file, or no
  other pin. Should the click wait for the tile?
