// Steps that the page tests share. Places are in cells from the middle of the die.
import test_tabs { BoundingBox, BrowserTab, TestColor, becomes_true, css, open_blank_tab, open_tab }

pub const stage = css("#stage")

// Wat's well is at (0, -17). His acorn runs down the middle from -11 to -1, and his rose from 4
// to 13.
pub fn open_bench(address: Str = "/") -> BrowserTab {
  tab = open_tab(address)
  tab.set_frame_rate(5)
  wait_for_die(tab)
  tab
}

// This is for a test that needs to know the window's size.
pub fn open_laptop() -> BrowserTab {
  tab = open_bench()
  tab.resize(1280, 800)
  tab
}

pub fn open_phone(address: Str = "/") -> BrowserTab {
  tab = open_blank_tab()
  tab.add_touch_screen()
  tab.resize(360, 740)
  tab.set_frame_rate(5)
  tab.visit(address)
  wait_for_die(tab)
  tab
}

// Her tile is the Cabinet's second.
pub fn change_to_margerys_die(tab: BrowserTab) {
  tab.click("Cabinet")
  tab.click(css(".tile:nth-child(2)"))
  wait_for_die(tab)
}

pub fn wait_for_die(tab: BrowserTab) { expect becomes_true(5s, () => tab.is_visible(stage)) }

fn pixels(tab: BrowserTab, cells: F64) -> F64 {
  (cells / 56.0 + 0.5) * tab.bounding_box(stage).width
}

pub fn point_at(tab: BrowserTab, x: F64, y: F64) {
  (across, down) = place_of(tab, x, y)
  tab.point_at(stage, across, down)
}

pub fn cut(tab: BrowserTab, tool: Str, from: (F64, F64), to: (F64, F64)) {
  tab.click(tool)
  point_at(tab, from.0, from.1)
  tab.pointer_down()
  point_at(tab, to.0, to.1)
  tab.pointer_up()
}

pub fn color_at(tab: BrowserTab, layer: Str, x: F64, y: F64) -> TestColor {
  tab.color_at(css("#{layer}"), pixels(tab, x), pixels(tab, y))
}

pub fn has_groove(tab: BrowserTab, x: F64, y: F64) -> Bool { color_at(tab, "grooves", x, y).a > 0 }

// The marks and the cells aren't stretched with the brass, but have to line up with it in any view.
pub fn mark_at(tab: BrowserTab, x: F64, y: F64, layer: Str = "marks") -> TestColor {
  (across, down) = place_of(tab, x, y)
  tab.color_at(css("#{layer}"), across, down)
}

pub fn text_of(tab: BrowserTab, selector: Str) -> Text { tab.texts(css(selector)).join(" | ") }

pub fn scars(tab: BrowserTab) -> Int? { text_of(tab, "#scars").to_int() }

// A runner from the well through the acorn to the rose, and a vent from the rose to the rim.
pub fn cut_down_the_middle(tab: BrowserTab, vent: Str = "Narrow") {
  cut(tab, "Wide", (0.0, -17.0), (0.0, 8.0))
  cut(tab, vent, (0.0, 10.0), (0.0, 26.0))
}

// Narrows the one-star die's runner, so that the wax sets before the rose is full.
pub fn pinch_the_runner(tab: BrowserTab) { cut(tab, "Narrow", (0.0, 0.0), (0.0, 3.0)) }

pub fn pour(tab: BrowserTab) {
  tab.click("Pour the wax")
  if tab.is_visible("Let it set") { tab.click("Let it set") }
}

pub fn replay_at(tab: BrowserTab, tick: Int) { tab.type("Replay the pour", "{tick}") }

pub fn warm_at(tab: BrowserTab, tick: Int) {
  replay_at(tab, tick)
  tab.click("Warm the die")
  tab.click("Let it set")
}

pub fn ledger(tab: BrowserTab) -> Text { text_of(tab, ".ledger dd") }

// What the page says of a seal.
pub data Judgment { title: Text, measure: Text, advice: Text }

// Pours the die, lifts the signet, and goes back to cutting.
pub fn cast_seal(tab: BrowserTab) -> Judgment {
  pour(tab)
  tab.click("Lift the signet")
  judgment = Judgment {
    title: text_of(tab, ".judgment h3"),
    measure: text_of(tab, ".measure"),
    advice: text_of(tab, ".advice"),
  }

  tab.click("Recut the die")
  judgment
}

// The picture of the seal that's been lifted.
pub fn saved_picture(tab: BrowserTab) -> List<u8> {
  before = tab.downloads().size
  tab.click("Save picture")
  expect becomes_true(5s, () => tab.downloads().size > before)
  tab.downloads()[before].body
}

// Earns Wat's one-star seal, and goes back to its die.
pub fn bench_with_one_star() -> BrowserTab {
  tab = open_bench()
  cut_down_the_middle(tab)
  _ = cast_seal(tab)
  tab
}

pub fn reload(tab: BrowserTab) {
  tab.reload()
  wait_for_die(tab)
}

pub fn press_all(tab: BrowserTab, keys: Str) {
  for key in keys.split(' ') { tab.press(key) }
}

pub fn reading(tab: BrowserTab) -> Text { text_of(tab, "#reading") }

pub fn reading_at(tab: BrowserTab, x: F64, y: F64) -> Text {
  point_at(tab, x, y)
  reading(tab)
}

pub fn power(tab: BrowserTab) -> Text { text_of(tab, "#power") }

// The box of the die's picture or the seal's, in the stage's pixels. Places are measured from this,
// so that they don't rest on the page's own arithmetic.
fn picture_box(tab: BrowserTab) -> BoundingBox {
  frame = tab.bounding_box(stage)
  box = tab.bounding_box(css(if tab.count(css("#seal")) > 0 { "#seal" } else { "#brass" }))
  BoundingBox { ..box, x: box.x - frame.x, y: box.y - frame.y }
}

// Where a point of the die is drawn, in the stage's pixels.
pub fn place_of(tab: BrowserTab, x: F64, y: F64) -> (F64, F64) {
  box = picture_box(tab)
  (box.x + (x / 56.0 + 0.5) * box.width, box.y + (y / 56.0 + 0.5) * box.height)
}

// Where a point of the die would be drawn at 1×, in the stage's pixels.
pub fn place_at_1x(tab: BrowserTab, x: F64, y: F64) -> (F64, F64) {
  (pixels(tab, x), pixels(tab, y))
}

// A pixel of the window, in the stage's pixels.
pub fn window_pixel(tab: BrowserTab, x: F64, y: F64) -> (F64, F64) {
  frame = tab.bounding_box(stage)
  (x - frame.x, y - frame.y)
}

pub fn middle_of(tab: BrowserTab, target: Str) -> (F64, F64) {
  box = tab.bounding_box(target)
  window_pixel(tab, (box.x + box.width / 2.0).round(), (box.y + box.height / 2.0).round())
}

// Turns a place in the stage's pixels into one in another element's.
pub fn within(tab: BrowserTab, target: Str, place: (F64, F64)) -> (F64, F64) {
  (frame, box) = (tab.bounding_box(stage), tab.bounding_box(target))
  (place.0 + frame.x - box.x, place.1 + frame.y - box.y)
}

// A finger's place is in the stage's pixels, but can be anywhere on the page.
pub fn land(tab: BrowserTab, finger: Int, place: (F64, F64)) {
  (x, y) = within(tab, css("main"), place)
  tab.finger_down(css("main"), x, y, finger: finger)
}

pub fn slide(tab: BrowserTab, finger: Int, place: (F64, F64)) {
  (x, y) = within(tab, css("main"), place)
  tab.finger_move(css("main"), x, y, finger: finger)
}

pub fn lift_both(tab: BrowserTab) {
  tab.finger_up(finger: 1)
  tab.finger_up(finger: 2)
}

// The part of the die that's in view, to a tenth of a cell.
pub fn in_view(tab: BrowserTab) -> Text {
  (box, width) = (picture_box(tab), tab.bounding_box(stage).width)
  edges = [box.x, box.y].map(start => {
    [-start, width - start]
      .map(edge => "{((edge / box.width - 0.5) * 560.0).round() / 10.0 + 0.0}")
      .join(" to ")
  })

  "x {edges[0]}, y {edges[1]}"
}

pub const whole_die = "x -28 to 28, y -28 to 28"

// Turns the wheel at the middle of the cell that the tool is over. Notches above 0 zoom in.
pub fn wheel(tab: BrowserTab, notches: Int) {
  for _ in 0..notches.abs() {
    tab.scroll_by(css(".cursor"), 0.0, if notches > 0 { -100.0 } else { 100.0 })
  }
}
