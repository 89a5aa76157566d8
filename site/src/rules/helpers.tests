import ./grid { Offset }
import ./motif { Motif, Turn }
import ./tile { Stamp }

// A solid rectangle that reaches this far each way from its middle cell.
pub fn block(across: Int, down: Int, motif: Motif = :filler(:bone)) -> Stamp {
  var footprint = List<Offset>()
  for y in -down..=down {
    for x in -across..=across { footprint.push(Offset { x, y }) }
  }

  Stamp { motif, turn: Turn {}, footprint }
}
