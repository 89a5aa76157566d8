// A length of the cloth, drawn in inches, with a ruler above it and a life-size dog below for
// scale.
import ../art/dog_picture
import ../cloth/artwork { Artwork }
import ../cloth/printing { Bolt, Printing }
import ../design { Design }
import ../dog/figure { Figure }
import ../dog/pose { Nap }
import ../rules/grid { side }
import ./drawing { Drawing }
import ./fields { Slider }
import ./range_input { RangeInput }
import ./repeat { Repeat }

// A greyhound is about 42 inches from its nose to its rump.
const life_size = 0.42

// The picture is always wide enough for the dog and the caption.
const least_width = 100

pub view Yardage(artwork: Artwork, design: Design, dogs_in_tile: Int) {
  live printing = design.printing
  live length = @printing.length_inches()
  live width = @printing.bolt.inches
  live cell = F64(@printing.tile_inches) / F64(side)
  live room = max(@length, least_width)
  live size = "{@printing.yards.with_noun("yard", "yards")}, {@width} inches wide"
  live dogs = @printing.dogs_on_cloth(dogs_in_tile)

  <svg
    class="yardage"
    viewBox="-4 -8 {@room + 8} {@width + 35}"
    role="img"
    aria-label="The cloth: {@size}"
  >
    <g transform="translate({(@room - @length) / 2} 0)">
      <Ruler inches={@length}/>
      <rect class="selvage" y="-1" width={@length} height={@width + 2}/>
      <g class="cloth" transform="scale({@cell})">
        <Repeat artwork={artwork} width={F64(@length) / @cell} height={F64(@width) / @cell}/>
      </g>
    </g>
    <text class="caption" y={@width + 10}>{@size}</text>
    <text class="aside" y={@width + 14}>"About {@dogs.with_commas()} printed dogs,"</text>
    <text class="aside" y={@width + 17}>"and a greyhound-sized one for scale."</text>
    <g transform="translate({@room - 26} {@width + 9}) scale({life_size})">
      <Drawing
        group="real"
        number={0}
        picture={dog_picture.paint(Figure(design.build, Nap.chin_on_paws.pose()), design.coat)}
      />
    </g>
  </svg>
}

view Ruler(inches: Int) {
  <g class="ruler">
    <rect y="-5.5" width={inches} height="3.2"/>
    for inch in 1..inches {
      <line
        x1={inch}
        x2={inch}
        y1="-2.3"
        y2={if inch % 36 == 0 { -5.5 } else if inch % 6 == 0 { -3.8 } else { -3.0 }}
      />
    }
    for yard in 1..=inches / 36 { <text x={36 * yard - 1} y="-3.5">"{yard} yd"</text> }
  </g>
}

pub view YardageFields(edit printing: Printing) {
  <Slider label="Length" reading="{@printing.yards} yd">
    <RangeInput min="1" max="6" setting={@printing.yards} on.slide={@printing.yards = value}/>
  </Slider>
  <select aria-label="Cloth width" value={edit @printing.bolt}>
    for bolt in Bolt.all { <option value={bolt.name}>"{bolt.inches} in wide"</option> }
  </select>
}
