import ../art/dog_picture
import ../art/dye { color_of }
import ../design { Design }
import ../dog/figure { Figure }
import ../dog/pose { Pose }
import ./drawing { Drawing }

// One dog on the cloth's color. `group` tells it from the page's other portraits of the same pose.
pub view Portrait(group: Literal, design: Design, pose: Pose) {
  live figure = Figure(design.build, pose).centered()
  live middle = @figure.middle()
  live picture = dog_picture.paint(@figure, design.coat)

  <svg
    class="portrait"
    viewBox="{@middle.x - 88.0} {@middle.y - 50.0} 176 100"
    aria-hidden="true"
    style.background-color="{color_of(design.colorway.ground)}"
  >
    <Drawing group={group} number={Int(pose.nap)} picture={@picture}/>
  </svg>
}
