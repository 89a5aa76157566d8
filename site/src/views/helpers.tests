// Ways to arrange dogs in One tile. `x` and `y` are in cells, and `across` and `down` in inches.
import test_tabs { BrowserTab, css }
import ../design { Design }
import ../helpers { Seen, settle }
import ../packing/helpers as packing { no_fillers }
import ../packing/order { Toss }

pub const cloth = ".tile-preview"

pub const one_small_dog = Design { toss: Toss { ..no_fillers, dogs: 1, dog_size: 20 } }

pub fn enter(tab: BrowserTab, label: Str, text: Str) {
  tab.type(label, text)
  tab.press("enter")
  settle(tab)
}

pub fn place(tab: BrowserTab, across: F64, down: F64) {
  enter(tab, "Across in inches", "{across}")
  enter(tab, "Down in inches", "{down}")
}

pub fn pose_as(tab: BrowserTab, nap: Str) {
  tab.type("Its pose", nap)
  settle(tab)
}

// What the fields say of the chosen dog.
pub fn fields(tab: BrowserTab) -> List<Text> {
  ["Its pose", "Across in inches", "Down in inches", "Turn in degrees"].map(
    label => tab.value(label)
  )
}

pub fn notice(tab: BrowserTab) -> Text { tab.texts(css(".notice"))[0] }

pub fn press_at(tab: BrowserTab, x: Int, y: Int) {
  tab.point_at(css(cloth), F64(x), F64(y))
  tab.pointer_down()
  tab.pointer_up()
}

// Presses on a dog's middle, and takes that to a cell. The button stays down.
pub fn carry(tab: BrowserTab, dog: Seen, x: Int, y: Int) {
  tab.point_at(css(cloth), F64(dog.x), F64(dog.y))
  tab.pointer_down()
  tab.point_at(css(cloth), F64(x), F64(y))
}

pub fn drag(tab: BrowserTab, dog: Seen, x: Int, y: Int) {
  carry(tab, dog, x, y)
  tab.pointer_up()
  settle(tab)
}

// Taps a place on the usual 18 in tile, and pauses so that the next isn't a double tap, which
// zooms.
pub fn tap_cloth(tab: BrowserTab, across: F64, down: F64) {
  tab.finger_down(css(cloth), across * 256.0 / 18.0, down * 256.0 / 18.0)
  tab.finger_up()
  test_tabs.wait(600ms)
  settle(tab)
}
