import ../art/dog_picture
import ../art/dye { color_of }
import ../design { Design }
import ../dog/figure { Figure }
import ../dog/pose { Limb, Pose }
import ../dog/posing
import ../drags { Drag }
import ../geometry/point { Point }
import ./drawing { Drawing }
import ./typing { leave_number_field }

const width = 176.0
const height = 126.0

// The picture stays centered on `middle` during a drag, or it would slide from under the pointer.
data Grip { limb: Limb, middle: Point, before: Pose }

table nudge(key: Str) -> Point? {
  "ArrowLeft"  => Point(-4.0, 0.0)
  "ArrowRight" => Point(4.0, 0.0)
  "ArrowUp"    => Point(0.0, -4.0)
  "ArrowDown"  => Point(0.0, 4.0)
  else         => none
}

pub view PoseEditor(design: Design, pose: Pose, on.adjust: Pose) {
  var drag: Drag<Grip>? = none
  live figure = Figure(design.build, pose)
  live middle = @drag?.grip.middle else @figure.middle()

  fn is_stray(event: PointerEvent) -> Bool { @drag is some(drag) and not drag.is_by(event) }

  fn begin(limb: Limb, event: PointerEvent) {
    // Another button may open a menu, and is then never heard to lift.
    if is_stray(event) or event.button != 0 { return }
    await leave_number_field()
    drags.make_provisional(event)
    @drag = Drag(event, Grip { limb, middle: @middle, before: pose })
  }

  fn follow(event: PointerEvent) {
    grip = @drag?.grip else return
    if is_stray(event) { return }
    target =
      grip.middle + Point(event.x, event.y) * (width / event.width) - Point(width, height) * 0.5
    on.adjust(posing.pull(design.build, pose, grip.limb, target))
  }

  fn finish(event: PointerEvent) {
    if not is_stray(event) { @drag = none }
  }

  fn cancel() {
    if @drag.take() is some(drag) { on.adjust(drag.grip.before) }
  }

  fn press_key(limb: Limb, event: KeyEvent) {
    step = nudge(event.key) else return
    event.prevent_default()
    on.adjust(posing.pull(design.build, pose, limb, posing.handle(@figure, limb) + step))
  }

  <svg
    class="portrait pose-editor"
    viewBox="{-width / 2.0} {-height / 2.0} {width} {height}"
    role="group"
    aria-label="Pose editor"
    style.background-color="{color_of(design.colorway.ground)}"
    on.pointermove={follow(event)}
    on.pointerup={finish(event)}
    on.pointercancel={cancel()}
    on.keydown.escape={cancel()}
  >
    <g class="centered" style.translate="{-@middle.x}px {-@middle.y}px">
      <Drawing group="editor" number={0} picture={dog_picture.paint(@figure, design.coat)}/>
      for limb in Limb.all {
        at = posing.handle(@figure, limb)
        <circle
          class="handle"
          cx={at.x}
          cy={at.y}
          r="4"
          tabindex="0"
          role="button"
          aria-label={limb.label}
          aria-describedby="posing-hint"
          on.pointerdown={await begin(limb, event)}
          // With both handlers, a ring keeps its pointer even outside the window. The moves bubble
          // up to the picture, which follows them.
          on.pointermove={}
          on.keydown={press_key(limb, event)}
        />
      }
    </g>
  </svg>
}
