import ../art/dog_picture
import ../art/dye { color_of }
import ../design { Design }
import ../dog/figure { Figure }
import ../dog/pose { Pose }
import ./drawing { Drawing }

// One dog on the cloth's color. `group` tells it from the page's other portraits of the same pose.
pub view Portrait(group: Literal, design: Design, pose: Pose) {
  live picture = dog_picture.paint(Figure(design.build, pose).centered(), design.coat)

  <svg
    class="portrait"
    viewBox="-88 -50 176 100"
    aria-hidden="true"
    style.background-color="{color_of(design.colorway.ground)}"
  >
    <Drawing group={group} number={Int(pose.nap)} picture={@picture}/>
  </svg>
}
