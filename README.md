# Sleeping Dogs Fabric

A web page that covers fabric in your own sleeping dog. It tosses the dog's real outlines into a
tile that repeats without a seam, tucks bones, socks and balls into the gaps, and breaks up
accidental stripes. It's written in Stet, whose pages are experimental, and has been tried only in
Chromium.

    stet run --watch    # serves it at http://127.0.0.1:8080

1. **Dog:** dial in the build and the markings.
2. **Poses:** tick the ones to print, and drag a paw, the nose or the tail to adjust one.
3. **Toss:** say how many dogs and fillers there are, and how large. *Toss again* deals a new tile.
4. **Print:** choose the colors and the tile's size, and download it as a 150 dpi PNG or an SVG.

*By the yard* previews up to six yards. *Mark stripes* and *Number the gaps* show what the packer
saw. The design is kept in the browser.

## The rules

Shapes are packed on a grid of 256 by 256 cells that wraps at its edges. A shape's *footprint* is
the cells that it touches, with its inked edge and half the spacing. The proofs are about footprints.

**No two shapes overlap, including across the tile's edges.**
- Proved: no two footprints share a cell, and however the tile is repeated, none meets another or
  its own next repeat.
- Only tested: that a footprint covers its outline, and that a shape is drawn on its footprint.

**The tile holds exactly the requested number of dogs, or reports how many didn't fit.**
- Proved: the dogs in a packed tile and those counted as left out add up to the number asked for.
  The last search for room gives up only when none of the shapes that it was given fits anywhere
  among the dogs already there. It's given 24 turns of each chosen pose, which isn't proved.
- Only tested: that the page shows those numbers.
- The packing is a search, so "didn't fit" is about this arrangement, and not the tightest one.
  Another toss may hold more, and asking for more may hold fewer. With the usual settings, asking
  for 17 holds 17, asking for 19 holds 16, and asking for 20 holds 18.

**Each filler goes into the largest remaining gap that can take it.** The gap at a cell is the
largest empty circle centered there. It can take a filler if that fits with its middle on that cell,
at one of 24 turns.
- Proved: gaps are measured exactly, across the edges too. Adding a filler puts it in a gap no
  smaller than any other that can take it, and fails only if none can.
- Only tested: that each kind is added as often as was asked, and the report of those left out.

**Stripes** are looked for across, down and along both diagonals. A *lane* is an empty band at least
a twentieth of a dog wide. A *row* is two or more dogs in one pose, in line to within a quarter of a
dog, whose lengths add up to half of that line or more. The page makes three tries at breaking them
up, and reports any that are left. A single dog's own repeats don't count as a row.
- Proved: the choice between a tile and a try at mending it never takes a try with fewer dogs, and
  the last tile lists no more stripes than it lists for the first toss.
- Only tested: finding stripes, and that a try removes any.

The drawing, the posing, the yardage, the saving and the SVG file are only tested. The PNG's size
and resolution are tested, and its picture was compared with the SVG's by eye.

## The code

It's all in site/src. Check it with `stet prove --thorough` and `stet test --thorough --scripts`.

| | |
|-|-|
| rules/ | The tile, its gaps, and the claims about them |
| packing/ | Jostles soft dogs into place, has the rules accept or refuse them, and finds stripes. It runs as Wasm, in a worker |
| geometry/, dog/, art/ | Curves, the jointed dog, and the paint on it |
| cloth/ | A tile's artwork, its real size, and its files |
| views/, app.stet | The page |

The page uses Stet's look, icons, tabs, toasts and zoomable. It leaves out extra/data_table, since
the three findings under the preview aren't a table, and extra/undo, since a toss, a pose and
*Start over* each have their own way back.
