// The controls that move, turn, flip and pose the chosen dog. With no dog, they're disabled.
import icons { Icon }
import ../dog/pose { Nap, Pose }
import ../packing/arrangement { Dog }
import ../rules/grid { Cell, Position, side }
import ./range_input { RangeInput }

// `on.turn` hears each angle that the slider passes through, until it's finished or canceled.
pub view DogFields(
  dog: Dog?,
  poses: [Pose],
  tile_inches: Int,
  on.turn: Int,
  on.finish_turn,
  on.cancel_turn,
  on.put_down: Dog,
) {
  fn turn_by(degrees: Int) {
    before = dog else return
    on.put_down(before.turned_to(before.turn.degrees + degrees))
  }

  fn move_to(x: Position?, y: Position?) {
    before = dog else return
    on.put_down(Dog {
      ..before,
      middle: Cell { x: x else before.middle.x, y: y else before.middle.y },
    })
  }

  <fieldset disabled={dog is none} aria-label="How it lies">
    <div class="row">
      <select
        aria-label="Its pose"
        value={dog?.nap}
        on.change={on.put_down(Dog { ..(dog else return), nap: value else return })}
      >
        if dog is none { <option value="">"Pose"</option> }
        for pose in poses key pose.nap { <option value={pose.nap.name}>{pose.nap.label}</option> }
      </select>
      <button class="small" on.click={on.put_down((dog else return).flipped())}>
        <Icon name={icons.flip_vertical_2}/>"Flip"
      </button>
    </div>
    <div class="row place">
      <InchField
        label="Across"
        position={dog?.middle.x}
        tile_inches={tile_inches}
        on.move={move_to(value, none)}
      />
      <InchField
        label="Down"
        position={dog?.middle.y}
        tile_inches={tile_inches}
        on.move={move_to(none, value)}
      />
    </div>
    <div class="row turning">
      <label>
        "Turn"
        <input
          type="number"
          aria-label="Turn in degrees"
          value={dog?.turn.degrees}
          on.change={on.put_down((dog else return).turned_to(value else return))}
        />
      </label>
      <button class="small icon" aria-label="Turn back one degree" on.click={turn_by(-1)}>
        <Icon name={icons.rotate_ccw}/>
      </button>
      <RangeInput
        aria-label="Turn freely"
        min="0"
        max="359"
        setting={dog?.turn.degrees else 0}
        on.slide={on.turn(value)}
        on.finish={on.finish_turn()}
        on.cancel={on.cancel_turn()}
      />
      <button class="small icon" aria-label="Turn on one degree" on.click={turn_by(1)}>
        <Icon name={icons.rotate_cw}/>
      </button>
    </div>
  </fieldset>
}

// A cell is under a tenth of an inch on the largest tile, so each tenth reads back as it was typed.
view InchField(label: Str, position: Position?, tile_inches: Int, on.move: Position) {
  live cell = F64(tile_inches) / F64(side)

  fn move_to(inches: F64?) {
    if ((inches else return) / @cell).round().to_int() is some(cells) { on.move(grid.wrap(cells)) }
  }

  <label>
    {label}
    <input
      type="number"
      aria-label="{label} in inches"
      step="0.1"
      value={position.map(cells => (F64(cells) * @cell * 10.0).round() / 10.0)}
      on.change={move_to(value)}
    />
    "in"
  </label>
}
