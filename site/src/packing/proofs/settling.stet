// Shows that settling more dogs never ends with fewer.
part of settling

// What `settle_dogs` gives, or none if it doesn't return. A proof can't look into recursive code,
// so this gives it the outline.
pub spec fn settled(shapes: Shapes, start: Start, wanted: Size) -> Litter? {
  claim if result is some(litter) { dog_count(litter.tile) <= wanted }

  if wanted <= start.asked {
    if not (cut_to(start, wanted) returns _) { return none }
    return cut_to(start, wanted)
  }

  if not (toss_all(shapes, start, wanted) returns _) { return none }
  if toss_all(shapes, start, wanted) is some(litter) { return litter }
  fewer = try settled(shapes, start, wanted - 1)
  if not (with_another(shapes, start.board.tile, fewer, wanted) returns _) { return none }
  with_another(shapes, start.board.tile, fewer, wanted)
}

pub proof fn settles_no_fewer(shapes: Shapes, start: Start, fewer: Size, more: Size) {
  require fewer <= more and has_only_dogs(shapes, start.tile)
  claim if settled(shapes, start, fewer) is some(less)
      and settled(shapes, start, more) is some(most) {
    dog_count(less.tile) <= dog_count(most.tile)
  }

  if fewer < more { settles_no_fewer(shapes, start, fewer, more - 1) }
}
