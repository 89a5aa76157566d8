// The controls that choose a dog and pin it. With no arrangement, they're disabled.
import ../packing/arrangement { Arrangement, Dog }
import ../packing/hand

pub view DogPicker(arrangement: Arrangement?, index: Size?, on.choose: Dog?) {
  <select
    aria-label="Chosen dog"
    disabled={arrangement is none}
    value={index}
    on.change={on.choose(if value is some(at) { arrangement?.dogs.get(at) } else { none })}
  >
    <option value="">"Choose a dog"</option>
    for at, dog in arrangement?.dogs else [] key at {
      <option value="{at}">"Dog {at + 1}: {dog.nap.label}"</option>
    }
  </select>
}

// `pins` includes those that are set aside, which Unpin all forgets too.
pub view PinButtons(
  arrangement: Arrangement?,
  index: Size?,
  pins: Size,
  must_wait: Bool,
  on.arrange: Arrangement,
) {
  fn set_pinned(is_pinned: Bool) {
    (dogs, at) = (arrangement else return, index else return)
    on.arrange(if is_pinned { hand.pin(dogs, at) } else { hand.unpin(dogs, at) })
  }

  <label>
    <input
      type="checkbox"
      disabled={must_wait or index is none}
      checked={index is some(at) and arrangement is some(dogs) and dogs.pins.has(at)}
      on.change={set_pinned(checked)}
    />
    "Pinned"
  </label>
  <div class="row">
    <button
      class="small"
      disabled={must_wait or arrangement is not some(dogs) or dogs.loose().is_empty()}
      on.click={on.arrange(hand.pin_all(arrangement else return))}
    >
      "Pin all"
    </button>
    <button
      class="small"
      disabled={must_wait or arrangement is none or pins == 0}
      on.click={on.arrange(hand.unpin_all(arrangement else return))}
    >
      "Unpin all"
    </button>
  </div>
}
