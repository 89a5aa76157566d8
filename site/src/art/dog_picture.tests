import ../dog/build { Breed }
import ../dog/pose { Nap }

const plain = Coat {
  color: "#c4713b",
  has_bib: false,
  has_white_paws: false,
  has_white_tail_tip: false,
}

fn greyhound() -> Figure { Figure(Breed.greyhound.build, Nap.flat_out.pose()) }

fn parts_changed_by(coat: Coat) -> List<Part> {
  (before, after) = (paint(greyhound(), plain), paint(greyhound(), coat))
  Part.all.filter(part => before[Int(part)] != after[Int(part)])
}

test "each marking goes on its own parts" {
  expect parts_changed_by(Coat { ..plain, has_bib: true }) == [:body]
  expect parts_changed_by(Coat { ..plain, collar: "#000000" }) == [:body]
  expect parts_changed_by(Coat { ..plain, has_blaze: true }) == [:head]
  expect parts_changed_by(Coat { ..plain, muzzle: :frosted }) == [:head]
  expect parts_changed_by(Coat { ..plain, has_white_tail_tip: true }) == [:tail]
  expect parts_changed_by(Coat { ..plain, has_white_paws: true })
    == [:far_hind, :far_fore, :near_hind, :near_fore]
}

test "in any coat, the painted outlines are the figure's own" {
  picture = paint(greyhound(), Coat { ..plain, pattern: each(:solid, :brindle, :patched, :ticked) })
  expect picture.map(layer => layer.outline)
    == greyhound().outlines().map(outline => outline.path())
}
