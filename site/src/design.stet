// Everything that a person has chosen.
import json { Json }
import ./art/dye { Dye, cream }
import ./cloth/colorway { Colorway, Scheme }
import ./cloth/printing { Printing }
import ./dog/build { Breed, Build }
import ./dog/coat { Coat, Coloring }
import ./dog/repertoire { Repertoire }
import ./packing/arrangement { Arrangement }
import ./packing/order { Order, Toss }

pub data Design {
  build: Build = Breed.greyhound.build,
  coat: Coat = Coloring.brindle.coat,
  poses: Repertoire = Repertoire(),
  toss: Toss = Toss {},
  colorway: Colorway = Scheme.teal.colorway,
  // This is kept out of the colorway, which a scheme replaces. The border's width is in the toss.
  border_color: Dye = cream,
  printing: Printing = Printing {},
  arrangement: Arrangement? = none,
}

pub Design is Json

pub fn Design.order(self) -> Order {
  Order { build: @build, poses: @poses.on_cloth(), toss: @toss, arrangement: @arrangement }
}
