import ../design { Design }
import ../packing/order { Toss }
import ../packing/pack { pack }

// test/trimmed.sh shows these files in a browser.
fn file_for(toss: Toss) -> Text {
  design = Design { toss }
  write(
    Artwork(pack(design.order()), design.coat, design.colorway, design.border_color),
    design.printing.tile_inches,
  )
}
