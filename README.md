# Sleeping Dogs Fabric

This web page designs fabric that's covered in your own sleeping dog. You dial in its build and
markings, and choose its poses. The page tosses the dogs into a square *tile* that repeats without a
seam, tucks *fillers* (bones, socks and balls) into the gaps, and breaks up accidental stripes. You
then download the tile, and send it to a fabric printer.

## Make your first tile

The page is written in Stet, whose pages are experimental, and it has been tried only in Chromium.
With Stet installed, run this in the project's folder, and open http://127.0.0.1:8080.

    stet run

If you've used the page before, press *Start over* first.

1. Under **Dog**, pick the *Blue* swatch. A swatch shows its name when you point at it.
2. Under **Poses**, untick *Big stretch*.
3. Under **Toss**, set *How many* to 12.
4. Under **Print**, pick the *Blush* swatch, and set *Tile size* to 12 in.
5. Wait for the dogs to settle. The three cards under the preview then say this:

       Dogs      12 of 12   Every dog fits, and nothing overlaps.
       Fillers   42 of 42   12 bones, 10 socks and 20 balls.
       Stripes   None       Broke up 3 rows of one pose.

6. Press *Download PNG*. You get `sleeping-dogs-12in-150dpi.png`, which is 1,800 pixels square.
   *Download SVG* gives the same tile as `sleeping-dogs-12in.svg`.

From there, *Toss again* deals another tile, and *By the yard* shows up to six yards of the cloth.
You can drag a dog in *One tile* to move it, or drag a ring under **Poses** to move a paw, the nose
or the tail. *Mark stripes* and *Number the gaps* show what the page found.

## What is proved, and what is only tested

What's proved holds for every design. What's only tested has been tried on examples.

| Subject | Proved | Only tested |
|-|-|-|
| Overlaps | No two shapes overlap, going by the room that's kept for each. That holds across the tile's edges, however it's repeated. | That room covers all that's drawn of the shape. |
| Dogs | The tile holds exactly the dogs that you ask for, or counts those that didn't fit. One is left out only if no ticked pose fits anywhere, at the 24 turns that are tried. Asking for more, and changing nothing else, never gives fewer. | The search packs them closely. The usual design holds 15 of 15, and at least 17 of 40. |
| Fillers | Each goes into the largest remaining gap that can take it. You get as many of a kind as you ask for, or fewer if no gap is left for one. | The kinds take turns. |
| Stripes | All the stripes that the search finds are listed, and no others. Breaking them up never adds to their number or changes the number of dogs, and moves nothing if it's switched off. | The search finds every stripe, so that "None" is true. Breaking them up removes some. |
| Pins | Every pinned dog is exactly where and how you left it, or its pin is set aside for one of the three reasons below. | Pinning and unpinning move nothing. |
| Changes by hand | A change is refused just if the dog would meet another pinned one, or its pose is unticked. Otherwise that dog is changed and pinned, and no pin changes its age. Until a setting changes, a loose dog moves only if it lies on another. | Your gesture makes the change that you meant, to the dog that you meant. A dog in the way goes to the nearest free place. |
| Borders | The artwork for the previews and the files gives every pose a solid border, of the chosen width and color. Fillers have none, and nor do dogs at 0. | The border is painted round the whole dog, at the right width in inches. |
| Cards | The Dogs card warns just when a dog is left out, a ticked pose is missing or a pin is set aside. | The cards' words, numbers and advice are right. |

Most of those proofs are about the packer's list of where each shape goes. It's only tested that the
controls and the saved design give the packer the right settings, dogs and pins, that it notices
when a setting has changed, and that the previews and the files draw its list rightly. Posing,
saving, *Undo*, gestures, the page's fit in its window and the work that packing takes are only
tested too. No proof shows that packing finishes.

## The rules

### Packing

- Shapes are packed on a grid of 256 by 256 cells that wraps at its edges. The room that's kept for
  a shape is its *footprint*, which is the cells that it touches with its inked edge, any border and
  half the spacing. The proofs judge shapes by their footprints. That none reaches half a tile from
  its middle is checked whenever a tile is packed.
- The dogs go in first, so a filler never takes a dog's place. Before a shape is left out, it's
  tried everywhere at 24 turns. Those are 15 degrees apart, and every other one is mirrored.
- If the dogs don't all fit at once, the page starts from the tile for one dog fewer, going back no
  further than your arrangement. It tries to squeeze in a missing pose, and then the most compact.
  This is a search, so a crowded tile may drop a pose, and another toss may hold more.
- A *gap* is the largest circle round a cell that's clear of every footprint, so it's a little
  smaller than the bare cloth that you see. It can take a filler that fits with its middle on that
  cell.
- The usual tile takes about a second, or half that after a change by hand. Forty dogs in one pose
  take about four. A tile that leaves dogs out takes five to ten, or up to 25 for small, gangly
  dogs.

### Stripes

- A *lane* is an empty band at least a twentieth of a dog wide, measured square to it between the
  shapes' outlines. It counts once, however often it crosses the tile.
- A *row* is two or more dogs in one pose, in line to within a quarter of a dog, whose lengths add
  up to half of that line or more. A dog's own repeats don't make a row.
- Both go by *Dog size*, and not by a dog's real length. Both are looked for across, down and along
  the diagonals. Lanes are also looked for at two to one and one to two, rising and falling.
- *Break up stripes* makes up to three tries. They may cost fillers or widen a lane, and have less
  room in a fuller tile. The cards report what's left out and what's left.

### Borders

- *Border* puts a band round each dog on the cloth, so that a dark dog shows on dark cloth. It's 0,
  1, 2 or 3 percent of *Dog size* wide, outward from the inked edge, and starts at 0. It has rounded
  corners, lies behind the dog, and fills any hollow that's too narrow for it.
- A border is part of its dog. *Spacing*, gaps and lanes are measured from its outer edge, and a
  press on it chooses the dog. So a wider one may leave shapes out, or set a pin aside.
- The pictures under **Dog** and **Poses** have no border, and nor does the dog that's there for
  scale.
- *Border color* starts as cream. The color schemes leave it alone, and changing it moves nothing. A
  dark dog's inked edge is cream too, so a cream border looks wider on it by that hairline.

### Arranging and pinning

- In *One tile*, press on any repeat of a dog to choose it, or pick it under *Chosen dog*. Drag it,
  use the arrow keys (Shift goes ten times as far), or type where its middle goes. You can also turn
  it, flip it and change its pose.
- A dog is *loose* until you change it or pin it. Pins show only in *One tile*, and the Dogs card
  counts them. Pinned dogs count toward *How many*.
- A loose dog that's in the way of a change shuffles aside, perhaps right across the tile, and pins
  can't be changed meanwhile. If it fits nowhere it's left out, unless a dog in another ticked pose
  fits instead. A change that makes room lets in a dog that was left out.
- After a change the fillers go in afresh. Stripes are reported, and left for the next toss.
- Loose dogs are dealt again by another toss, more dogs, or a change to the build, the poses, *Dog
  size*, *Spacing* or *Border*. Putting the setting back puts them back. Lowering *How many* takes
  loose dogs away first, and may break up stripes among the rest.
- Pins are honored oldest first. One is *set aside* if its pose is unticked, if older pins fill *How
  many*, or if it's too close to an older pin that's kept. The Dogs card gives the first of those
  reasons that applies, and the pin comes back when the settings allow.

### Advice

- No card advises moving a setting past the end of its range.
- The Dogs card advises unpinning in place of another toss when every dog is pinned. It also advises
  unpinning when *How many* is enough for every ticked pose, but too few dogs are loose to take the
  poses that no pinned dog has.
- When pinned dogs make a row by themselves, the Stripes card advises moving or unpinning one. It
  adds its usual advice only if there's a lane too, or a row whose own pinned dogs wouldn't make
  one. With *Break up stripes* off, it gives no advice.

### Saving, Undo and gestures

- The design, with its arrangement, is kept in the browser and is the same in every tab. A design
  that an older version saved opens with the same tile.
- *Undo* and *Redo* go through the last 1,000 changes, including another tab's, until the page is
  reloaded. A drag is one step, and a refused change is none.
- Escape cancels a drag on a dog or a pose, and a lost touch cancels one on a slider too. That
  leaves the design, *Undo* and *Redo* as they were. So a drag on a pose, or a finger's on a slider,
  is saved and reaches other tabs only once it's let go.
- A finger sets a slider by a tap, or by a drag along it. A swipe up or down from one only scrolls.
- Dragging bare cloth pans, and two fingers that land together zoom, even on a dog.
- Leaving a field sends its number to the dog that it was typed for, just as Enter does. If you
  leave it by pressing another dog, that dog is only chosen.
- In any window of at least 360 px each way, both previews are at least 200 px tall, and no card or
  field lies on another. The page scrolls if it needs to.

## Limits

- Lanes at other slants, such as three to one, aren't found. "No gap is left" means at the 24 turns,
  so a filler might still fit at another.
- Pins that are set aside are forgotten at the next change by hand, which includes pinning or
  unpinning a dog.
- A click on a download, *Pin all* or *Flip* straight after a typed number only sends the number. If
  you press another dog instead, and the number is refused, the page doesn't say so.
- A press on a pose's ring that slips a pixel deals the loose dogs again.
- Lowering *How many* in an arranged tile can drop a pose, however roomy the tile is.
- After *Pin all* and *Unpin all*, *Break up stripes* waits for the next toss.
- A mouse's drag on a slider isn't canceled by Escape, and is many steps of *Undo* in another tab.

## The code

Check a change with `stet prove --thorough` and `stet test --thorough --scripts`. After a change to
the packing, run slow/effort.sh and slow/slider.sh too. The code is all in site/src, with each
file's tests beside it.

| Where | What it holds |
|-|-|
| rules/ | The tile, its gaps, and the claims about them |
| packing/pack.stet | The packer, which runs as Wasm in a worker, and its claims. promises.stet says what they mean |
| packing/start, settling, fillers and sightings | Its stages, in order. The crowd proposes places for dogs, and the rules accept or refuse them |
| packing/arrangement, hand, pins and shuffle | What's saved of an arrangement, the changes to it, which pins are kept, and where loose dogs go |
| geometry/, dog/, art/ | Curves, the jointed dog, and the paint on it |
| cloth/ | A tile's artwork, its real size, and its files |
| app.stet, views/, drags.stet, report.stet | The page, what its drags share, and what its cards say |
| tracing.tests | Plain geometry that tests judge shapes by. Keep it apart from the packer's |

The tests set footprints, stripes, advice and the PNG beside plain models of their own. The PNG's
model is given the same pictures of the dog and the fillers, so it checks where they're painted, and
not that they look right. The previews and the SVG are checked mostly by their markup, and touch is
only emulated.

The page uses Stet's look, icons, tabs, toasts, tooltips, undo and zoomable. It leaves out
extra/data_table, since the three cards aren't a table. Dragging a dog leaves out extra/sortable,
which puts lists in order, extra/gestures, which zoomable already runs on the same pointers, and
widgets/shortcuts, since the arrow keys belong to the chosen dog and not the page.
