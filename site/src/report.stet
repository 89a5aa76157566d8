// What the page says about a tile.
import ./dog/pose { Nap }
import ./packing/layout { Layout }
import ./packing/order { DogCount, DogSize, FillerCount, Order, Spacing }
import ./packing/pinned_rows
import ./packing/pins { Fate }
import ./packing/stripes { Stripe }
import ./rules/motif { Filler }

pub data Finding { key topic: Text, headline: Text, detail: Text, is_warning: Bool }

pub fn findings(layout: Layout) -> List<Finding> {
  [dogs(layout), fillers(layout), stripes(layout)]
}

fn dogs(layout: Layout) -> Finding {
  // The page warns just when the tile lacks a dog, a pose or a pin that was asked for.
  spec has_every_pose = every pose in 0..layout.order.poses.size {
    any placement in layout.placements { placement.motif == :dog(pose) }
  }

  spec keeps_every_pin = every pin in layout.pins { pin.fate == :kept }
  claim result.is_warning == (layout.dogs_left_out > 0 or not has_every_pose or not keeps_every_pin)

  lacks = shortfalls(layout)
  verdict = if lacks.is_empty() {
    "Every dog fits, and nothing overlaps."
  } else {
    "{lacks.join(" ")} Try {dog_remedies(layout)}."
  }

  Finding {
    topic: "Dogs",
    headline: "{layout.dog_count()} of {layout.order.toss.dogs}",
    detail: ([verdict] + pin_counts(layout)).join(" "),
    is_warning: not lacks.is_empty() or layout.pins.any(pin => pin.fate != :kept),
  }
}

// A sentence on the dogs that were left out, and one on the poses that are missing.
fn shortfalls(layout: Layout) -> List<Text> {
  missing = layout.missing_poses().map(pose => Text(pose.nap.label))
  var sentences = List<Text>()
  if layout.dogs_left_out > 0 { sentences.push("{layout.dogs_left_out} didn't fit.") }
  if not missing.is_empty() { sentences.push("The tile has no {joined(missing, "or")}.") }
  sentences
}

// What to try for a tile that lacks a dog or a pose.
fn dog_remedies(layout: Layout) -> Text {
  (toss, all_fit) = (layout.order.toss, layout.dogs_left_out == 0)
  if all_fit and layout.dog_count() < layout.order.poses.size { return "more dogs or fewer poses" }

  // More room is no help if every dog fits already, and none is free to take a missing pose.
  (lacks_loose, is_all_pinned) = (layout.has_too_few_loose(), layout.is_all_pinned())
  wants_room = not (all_fit and lacks_loose)
  any_of([
    ("smaller dogs", wants_room and DogSize.of(toss.dog_size - 1) is not none),
    ("less spacing", wants_room and Spacing.of(toss.spacing - 1) is not none),
    ("another toss", wants_room and not is_all_pinned),
    ("unpinning a dog", lacks_loose or is_all_pinned),
  ])
}

// A sentence on the pins that are kept, and one on those that are set aside.
fn pin_counts(layout: Layout) -> List<Text> {
  kept = layout.kept_pins().size
  set_aside = layout.pins.size - kept
  var sentences = List<Text>()
  if kept > 0 { sentences.push("{kept.with_noun("is", "are")} pinned.") }
  if set_aside > 0 {
    sentences.push("{set_aside.with_noun("pin is", "pins are")} set aside{reasons(layout)}.")
  }

  sentences
}

// The words that follow "set aside". A reason has its own number only if there's another.
fn reasons(layout: Layout) -> Text {
  counts = [
    (Fate.unticked, "for a pose that's unticked"),
    (Fate.too_many, "because older pins fill How many"),
    (Fate.too_close, "for being too close to an older pin"),
  ].map(((fate, why)) => (layout.pins.count(pin => pin.fate == fate), Text(why)))
  match counts.filter(((count, _)) => count > 0) {
    [(_, why)] => " {why}"
    several => ": {joined(several.map(((count, why)) => "{count} {why}"), "and")}"
  }
}

fn fillers(layout: Layout) -> Finding {
  toss = layout.order.toss
  placed = Filler.all.sum(filler => layout.count(:filler(filler)))
  wanted = Filler.all.sum(filler => toss.wanted(filler))
  detail = if wanted == 0 {
    "Add some under Toss."
  } else if placed < wanted {
    "No gap is left for {tally(filler => toss.wanted(filler) - layout.count(:filler(filler)))}."
  } else {
    "{tally(filler => layout.count(:filler(filler)))}."
  }

  Finding {
    topic: "Fillers",
    headline: "{placed} of {wanted}",
    detail,
    is_warning: placed < wanted,
  }
}

fn stripes(layout: Layout) -> Finding {
  (found, left) = (layout.first_stripes, layout.stripes)
  detail = if found.is_empty() {
    "No empty lanes, and no rows of one pose."
  } else if left.is_empty() {
    "Broke up {kinds(found)}."
  } else if layout.order.toss.breaks_stripes {
    verb = if layout.order.is_as_left() { "Found" } else { "Couldn't break up" }
    (["{verb} {kinds(left)}."] + stripe_advice(layout)).join(" ")
  } else {
    "Found {kinds(left)}."
  }

  headline = if left.is_empty() { "None" } else { "{left.size}" }
  Finding { topic: "Stripes", headline, detail, is_warning: not left.is_empty() }
}

// A sentence on the rows that pinned dogs make, and one on any other stripes.
fn stripe_advice(layout: Layout) -> List<Text> {
  rows = pinned_rows.count(layout)
  options = stripe_remedies(layout.order, pinned_rows.other_stripes(layout))
  var sentences = List<Text>()
  if rows > 0 {
    which = if rows == 1 { "the" } else { "each" }
    sentences.push("Try moving or unpinning a dog in {which} pinned row.")
  }

  if not options.is_empty() {
    sentences.push(if rows > 0 { "Also try {options}." } else { "Try {options}." })
  }

  sentences
}

// What to try for these stripes, or nothing if no setting can be moved the way that would help.
fn stripe_remedies(order: Order, left: [Stripe]) -> Text {
  toss = order.toss
  if left.is_empty() {
    ""
  } else if left.any(stripe => stripe.kind == :lane) {
    options = any_of([
      ("dogs", DogCount.of(toss.dogs + 1) is not none),
      ("fillers", Filler.all.any(filler => FillerCount.of(toss.wanted(filler) + 1) is not none)),
    ])

    if options.is_empty() { "" } else { "more {options}" }
  } else {
    any_of([
      ("more poses", order.poses.size < Nap.all.size),
      ("fewer dogs", DogCount.of(toss.dogs - 1) is not none),
      ("another toss", true),
    ])
  }
}

// Lists things to try, and leaves out those whose setting is at the end of its range.
fn any_of(options: [(Str, Bool)]) -> Text {
  joined(options.filter(((_, is_possible)) => is_possible).map(((words, _)) => Text(words)), "or")
}

fn tally(count: fn(Filler) -> Int) -> Text {
  listed(Filler.all.map(filler => (count(filler), "{filler.name}", "{filler.name}s")))
}

fn kinds(found: [Stripe]) -> Text {
  lanes = found.count(stripe => stripe.kind == :lane)
  listed([
    (lanes, "empty lane", "empty lanes"),
    (found.size - lanes, "row of one pose", "rows of one pose"),
  ])
}

// Lists counts with their nouns, and leaves out the zeros.
fn listed(counts: [(Int, Text, Text)]) -> Text {
  phrases = counts
    .filter(((count, _, _)) => count > 0)
    .map(((count, one, many)) => count.with_noun(one, many))
  joined(phrases, "and")
}

fn joined(take phrases: List<Text>, word: Str) -> Text {
  last = phrases.pop() else return ""
  if phrases.is_empty() { last } else { "{phrases.join(", ")} {word} {last}" }
}

expect listed([(1, "bone", "bones"), (0, "sock", "socks"), (2, "ball", "balls")])
  == "1 bone and 2 balls"
