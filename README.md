# Sleeping Dogs Fabric

A web page that covers fabric in your own sleeping dog. It tosses the dog's real outlines into a
tile that repeats without a seam, tucks bones, socks and balls into the gaps, and breaks up
accidental stripes. It's written in Stet, whose pages are experimental, and has been tried only in
Chromium.

    stet run --watch    # serves it at http://127.0.0.1:8080

1. **Dog:** dial in the build and the markings.
2. **Poses:** tick the ones to print, and drag a paw, the nose or the tail to adjust one.
3. **Toss:** say how many dogs and fillers there are, and how large. *Toss again* deals a new tile.
4. **Print:** choose the colors, a border for the dogs and the tile's size, and download it as a
   150 dpi PNG or an SVG.

*By the yard* previews up to six yards. *Mark stripes* and *Number the gaps* show what the packer
saw. The design is kept in the browser, and is the same in every tab. *Undo* and *Redo* go through
its last 1,000 changes, including those made in another tab, until the page is reloaded.

Escape cancels a drag on a dog or a pose, and a lost touch cancels one on a slider too. That leaves
the design, *Undo* and *Redo* as they were. So a drag on a pose, or a finger's on a slider, is saved
and reaches other tabs only once it's let go. A finger sets a slider by a tap, or by a drag along it.
A swipe up or down from one only scrolls.

In any window of at least 360 px each way, both previews are at least 200 px tall, and no card or
field lies on another. The page scrolls if it needs to.

## Borders

*Border* puts a solid band round every dog on the cloth, so that a dark dog shows on dark cloth. It's
0, 1, 2 or 3 percent of *Dog size* wide, outward from the inked edge, with rounded corners. It lies
behind the dog, and fills any hollow that's too narrow for it.

- It starts at 0, which is no border, and gives just the tile and the pictures that there were before
  borders. A design that was saved before them opens that way.
- *Border color* starts as cream. The color schemes leave it alone, and changing it moves nothing.
- A dark dog's inked edge is cream too, so a cream border looks wider on it by that hairline.
- Fillers have none. Nor do the pictures on the Dog and Poses tabs, or the dog that's there for scale.
- A border is part of its dog, so nothing may overlap it. *Spacing*, gaps and lanes are measured from
  its outer edge, and a press on it chooses the dog.
- So borders take room. Changing *Border* deals the loose dogs again, as *Spacing* does. A wider one
  may leave dogs or fillers out, or set aside a pin that's now too close, and the cards say so.

## Arranging by hand

In *One tile*, press on any repeat of a dog to choose it, or pick it under *Chosen dog*. Drag it,
move it with the arrow keys (Shift goes ten times as far), or type where its middle goes. The
controls under the tile also turn it, flip it and change its pose. Escape cancels a drag. Dragging
bare cloth pans, and two fingers that land together zoom, even on a dog.

- Any of those changes pins the dog. Pinning or unpinning alone changes nothing on the cloth. Pins
  show only in *One tile*, and the Dogs card counts them.
- Leaving a field sends its number to the dog that it was typed for, just as Enter does. If that's
  by a press on another dog, the other dog is only chosen.
- Only dogs that are in the way of a change move. Each loose one goes to the nearest place where it
  fits, which may be across the tile. If there's none, it's reported, unless a dog in another ticked
  pose fits instead. A change that makes room also lets in a dog that was left out. If a pinned dog
  is in the way, the change is refused. Pins can't be changed while dogs are shuffling aside.
- After a change the fillers go in afresh. Stripes are reported, and left for the next toss.
- No toss, setting or breaking up of stripes moves a pinned dog. Pinned dogs count toward *How
  many*.
- The Dogs card advises unpinning in place of another toss when every dog is pinned. It also advises
  unpinning when *How many* is enough for every ticked pose, but too few dogs are loose to take those
  that no pinned dog has.
- When pinned dogs make a row by themselves, the Stripes card advises moving or unpinning one. It
  adds its usual advice only if there's a lane too, or a row whose own pinned dogs wouldn't make one.
  With *Break up stripes* off, it gives no advice.
- Loose dogs are dealt again by another toss, more dogs, or a change to the build, the poses, *Dog
  size*, *Spacing* or *Border*. Putting the setting back puts them back. Lowering *How many* takes
  loose dogs away first, and may break up stripes among the rest.
- Pins are honored oldest first, and changing a pinned dog doesn't change its age. A pin is *set
  aside* if its pose is unticked, if older pins fill *How many*, or if it's too close to an older
  pin that's kept. The Dogs card gives the first of those reasons that applies. The pin comes back
  when the settings allow, unless a dog is changed, pinned or unpinned in the meantime.
- The arrangement is part of the design. A drag is one step of *Undo*, and a refused change is none.
  A design that was never arranged or pinned gives the same tile as it always has.

## The rules

Shapes are packed on a grid of 256 by 256 cells that wraps at its edges. A shape's *footprint* is
the cells that it touches, with its inked edge, any border and half the spacing.

Most of the proofs are about the *layout*, which is the packer's list of where each shape goes. They
judge shapes by their footprints, and don't show that packing always finishes. For every rule below,
these steps are only tested:
- that the controls and the saved design give the packer the right settings, counts and dogs
- that an outline gets the right footprint
- that the page and the files draw the layout rightly, and that the cards' words and numbers match it

**No two shapes overlap, including across the tile's edges.**
- Proved: no two footprints in a layout share a cell, and however the tile is repeated, none meets
  another or its own next repeat.
- Checked at run time: a footprint reaches less than half a tile from its middle, or packing panics.
  The longest dog is tested at its fullest stretch and largest size, with the widest border too.
- Only tested: that a footprint covers the drawn shape, inside and out to its margin, and takes
  little more. That's checked cell by cell, for generated builds, poses, sizes, borders and turns.
  In fifteen packed tiles, of all four breeds and of adjusted dogs, the drawn shapes keep their
  spacing and none is inside another. Four of those have borders.

**The tile holds exactly the requested number of dogs, or reports how many didn't fit.**
- Proved: the dogs in a layout and those counted as left out add up to the number asked for. If any
  is left out, no chosen pose fits anywhere among the dogs that are there, at any of 24 turns, even
  with the fillers taken away. Those turns are 15 degrees apart, and every other one is mirrored.
- Proved: the Dogs card's report is a warning if a dog is left out, a ticked pose isn't in the tile,
  or a pin is set aside, and at no other time. That doesn't show that its advice will help.
- The packing is a search, so "didn't fit" is about this arrangement, and not the tightest one.
  Another toss may hold more.
- A crowded tile may drop a ticked pose, so long as the page names it.

**With everything else the same, asking for more dogs never holds fewer.** If the dogs don't all fit
when they're tossed at once, the page starts from the tile for one dog fewer and tries to squeeze
another in: first in any pose that's missing, and then in the most compact one. In an arranged tile
that goes back no further than the arrangement.
- Proved: raising *How many*, and changing nothing else, gives a layout with at least as many dogs.
  That holds with *Break up stripes* on or off, and with any arrangement.
- Only tested: that squeezing gains any dogs. On six tosses, the usual design holds 15 of 15, and at
  least 17 of 40.

**Every pinned dog is exactly where and how it was left, or the page warns that its pin is set
aside.** The rules on overlaps, counts and fillers are proved for every arrangement too.
- Proved: each pin that the packer is given is either kept or set aside. A kept one has a dog with
  exactly its pose, turn, flip and middle. It's set aside if its pose is unticked, older pins fill
  *How many*, or its footprint meets that of an older pin that's kept, and for no other reason.
- Proved: a change by hand is refused if the dog would meet another pinned dog that's kept, or its
  pose is unticked, and for no other reason. Otherwise that one dog is changed and pinned, and no
  pin's age changes.
- Proved: until a setting changes, each loose dog stays where it was left, unless it lies on another
  dog.
- Only tested: what those proofs start from. That's which dogs the tile on show has, which of them
  are pinned and in what order, and whether a setting has changed.
- Only tested: that a mouse, a finger or a key makes the change that was meant, to the dog that was
  meant. Each field's number is typed with Enter and without, before each kind of thing that a finger
  can go on to, and has to give the same design.
- Only tested: that pinning and unpinning move nothing, where a shuffled dog goes, and that stripes
  are left alone. Runs of random changes are judged by the drawn outlines, and three tiles from
  before there were pins are compared.

**Each filler goes into the largest remaining gap that can take it.** The gap at a cell is the
largest circle centered there that's clear of every footprint, across the edges too. So it's a little
smaller than the bare cloth that you see. It can take a filler if that fits with its middle on that
cell, at one of the 24 turns.
- Proved: the dogs go in first. When each filler goes in, no larger gap could take it, and the layout
  gives its gap's exact size.
- Proved: there are never more of a kind than were asked for. If there are fewer, no gap is left that
  can take another. One might still fit at some other turn.
- Only tested: that the kinds take turns, the report of those left out, and the numbered gaps.

**If the page says "Stripes: None", the cloth has no lane in any of eight directions, and no row in
any of four.** Both are looked for across, down and along both diagonals. Lanes are also looked for
at two across for each one down, and one across for each two down, both rising and falling. No other
slants are looked at. The page makes up to three tries at breaking stripes up, and reports any that
are left. The fuller a tile is, the less room those tries have.
- A *lane* is an empty band at least a twentieth of a dog wide, measured square to it between the
  shapes' outlines, or the outer edge of a dog's border. It counts once, however often it crosses
  the tile.
- A *row* is two or more dogs in one pose, in line to within a quarter of a dog, whose lengths add
  up to half of that line or more. A dog's own repeats don't count as a row.
- Both go by *Dog size*, and not by a dog's real length in its build and pose.
- Breaking up stripes may cost fillers or widen a lane, so long as the page reports what's left out
  and what's left.
- Proved: breaking up stripes never changes the number of dogs, or raises the number of stripes
  that are found. With *Break up stripes* off, it moves nothing.
- Proved: the layout lists all the stripes that the search finds, and no others, both before and
  after they're broken up.
- Only tested: that the search finds every lane and row, and so that "None" is true. The lanes and
  rows of 22 packed tiles are set beside a fresh count, which tries each line across the drawn
  shapes and their borders. The lanes among generated discs are checked too.
- Only tested: that a try removes any stripes, and the marks.

**Every dog has its whole border, at the chosen width and in the chosen color.**
- Proved: the artwork that both previews and both files are drawn from gives each pose a solid
  border, in the chosen color and at the chosen percent. No filler has one, and with *Border* at 0
  nothing does.
- Only tested: that the border follows the whole dog, comes out at the right width in inches, lies
  behind the dog and carries on across the tile's edges, and that footprints keep other shapes off
  it. The PNG's band is measured at four sizes. The previews and the SVG are checked by their
  markup, and not by their pixels.
- Only tested: that with *Border* at 0, three tiles, the usual SVG file and a saved design are as
  they were before borders.

**No card advises moving a setting past the end of its range.** That's only tested, at both ends of
each setting that a card names. **That a card says when pins are in the way** is only tested too, on
1,500 made-up tiles for each of the two cards, against a plain count.

**A gesture that's canceled, or that only scrolls, changes nothing.** That's only tested, in Chromium
with emulated touch: on every slider, on drags in the pose editor, and on a dog's drag.

**The page fits its window.** That's only tested, in 30 sizes from 360 px each way.

**The files and the page** are only tested: the drawing, the posing, the yardage, the saving, Undo
and Redo, and that the SVG has the preview's shapes. Those are trimmed to the tile by a clip path,
and for three designs Chromium paints nothing outside it. The PNG is decoded for three designs, one
with borders. Every pixel on its edges, and 40,000 more, are compared with a plain painter of the
endless cloth, apart from about a tenth that are within a pixel of a change of color. Its opposite
edges are also compared with each other. That painter is given the same pictures of a dog and the
fillers, so it checks where and how they're painted, and not that they look right.

**Packing** takes about a second for the usual tile, and about four for 40 dogs in one pose. A tile
that leaves dogs out takes five to ten, or up to 25 for 40 small, gangly dogs. Scripts limit the work
done for 44 orders at the corners of the settings, 13 with pins and nine with borders, and allow twice
as much if dogs are left out. After a change by hand, the usual tile is back in about half a second.

## The code

It's all in site/src. Check it with `stet prove --thorough` and `stet test --thorough --scripts`.
After a change to the packing, run slow/effort.sh and slow/slider.sh too.

| | |
|-|-|
| rules/ | The tile, its gaps, and the claims about them |
| packing/ | Jostles soft dogs into place, has the rules accept or refuse them, and finds stripes. It runs as Wasm, in a worker |
| packing/arrangement.stet, hand.stet | What's saved of an arrangement, and the changes that a hand can make to it |
| packing/pins.stet, shuffle.stet | Which pins are kept, and where loose dogs in their way go |
| packing/promises.stet | What the claims on `pack` mean. Their lemmas are in packing/proofs/ |
| geometry/, dog/, art/ | Curves, the jointed dog, and the paint on it |
| cloth/ | A tile's artwork, its real size, and its files |
| views/, app.stet, drags.stet | The page |
| tracing.tests | Plain geometry that tests judge shapes by. Keep it apart from the packer's |

The page uses Stet's look, icons, tabs, toasts, tooltips, undo and zoomable. It leaves out
extra/data_table, since the three findings under the preview aren't a table. Dragging a dog leaves
out extra/sortable, which puts lists in order, extra/gestures, which zoomable already runs on the
same pointers, and widgets/shortcuts, since the arrow keys belong to the chosen dog and not the page.
