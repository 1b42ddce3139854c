// Helpers that open the page, play it and read it. Places are on the land, in plots.
import shading { vec2 }
import test_tabs { BrowserTab, TestColor, css, open_blank_tab, wait }
import ../draw/view { Bars, View }
import ../places
import ../rules/minerals { Minerals }
import ../rules/stock { HeapId }
import ../saved
import ../world { World }
import ./saves { works_key }

// A test's GPU is slow, so the page gets few frames, and only draws when the player looks.
const frames_a_second = 4

pub data Player { tab: BrowserTab, view: View }

// ## Opening the page

// Opens a new works, and dismisses the welcome.
pub fn Player.new(width: Int = 680, height: Int = 500, has_touch: Bool = false) -> Player {
  player = Player.with_saved(none, width: width, height: height, has_touch: has_touch)
  player.tab.click("Dismiss")
  player
}

// Opens these works, with the clock stopped.
pub fn Player.paused(
  world: World,
  width: Int = 680,
  height: Int = 500,
  has_touch: Bool = false,
) -> Player {
  Player.with_saved(saved.write(world, :paused), width: width, height: height, has_touch: has_touch)
}

// A finger works in any window, but only one that `has_touch` gets a phone's larger buttons and
// words.
pub fn Player.with_saved(
  text: Str?,
  width: Int = 680,
  height: Int = 500,
  has_touch: Bool = false,
) -> Player {
  var player = Player.at_blank_tab(width: width, height: height)
  if has_touch { player.tab.add_touch_screen() }
  player.tab.store(:local, works_key, text)
  player.visit()
  player.find_works(width, height)
  player
}

pub fn Player.at_blank_tab(width: Int = 680, height: Int = 500) -> Player {
  tab = open_blank_tab()
  tab.add_gpu()
  tab.resize(width, height)
  tab.set_frame_rate(frames_a_second)
  Player { tab, view: View(vec2(F32(width), F32(height))) }
}

pub fn Player.visit(self) {
  @tab.visit("/")
  @await_first_frame()
}

pub fn Player.reload(self) {
  @tab.reload()
  @await_first_frame()
}

fn Player.await_first_frame(self) {
  @tab.set_gpu_drawing(false)
  wait(1s / frames_a_second)
}

pub fn Player.resize(edit self, width: Int, height: Int) {
  @tab.resize(width, height)
  wait(1s / frames_a_second)
  @find_works(width, height)
}

// The works lie between the bars.
fn Player.find_works(edit self, width: Int, height: Int) {
  (top, bottom) = (@tab.bounding_box(css(".almanac")), @tab.bounding_box(css(".toolbar")))
  bars = Bars { top: F32((top.y + top.height).ceil()), bottom: F32(F64(height) - bottom.y.floor()) }
  @view = View(vec2(F32(width), F32(height)), bars: bars)
}

// ## The mouse

pub fn Player.point_at(self, x: F32, y: F32) {
  pixel = @view.pixel_of(vec2(x, y))
  @tab.point_at(css("canvas"), F64(pixel.x), F64(pixel.y))
}

pub fn Player.click(self, x: F32, y: F32) {
  @point_at(x, y)
  @tab.pointer_down()
  @tab.pointer_up()
}

pub fn Player.click_heap(self, id: HeapId) { @click(places.of_heap(id).x, places.of_heap(id).y) }

pub fn Player.point_at_heap(self, id: HeapId) {
  @point_at(places.of_heap(id).x, places.of_heap(id).y)
}

// Drags one heap over another, and keeps the button down.
pub fn Player.hold_heap(self, from: HeapId, over: HeapId) {
  @point_at_heap(from)
  @tab.pointer_down()
  @point_at_heap(over)
}

pub fn Player.tip(self, from: HeapId, onto: HeapId) {
  @hold_heap(from, onto)
  @tab.pointer_up()
}

pub fn Player.drag(self, path: [(F32, F32)]) {
  @point_at(path[0].0, path[0].1)
  @tab.pointer_down()
  for (x, y) in path[1..] { @point_at(x, y) }
  @tab.pointer_up()
}

// A test's wheel zooms about the middle of the window, and leaves the pointer where it is.
pub fn Player.wheel_in(self) {
  for _ in 0..3 { @tab.scroll_by(css("canvas"), 0.0, -100.0) }
}

pub fn Player.wheel_out(self) {
  for _ in 0..6 { @tab.scroll_by(css("canvas"), 0.0, 100.0) }
}

// ## Fingers

// Puts a finger on a place, where it trembles a little, as a real one does.
pub fn Player.touch(self, x: F32, y: F32, finger: Int = 1) {
  pixel = @view.pixel_of(vec2(x, y)).to_f64()
  @tab.finger_down(css("canvas"), pixel.x, pixel.y, finger: finger)
  @tab.finger_move(css("canvas"), pixel.x + 2.0, pixel.y, finger: finger)
}

pub fn Player.tap(self, x: F32, y: F32) {
  @touch(x, y)
  @tab.finger_up()
}

pub fn Player.slide_to(self, x: F32, y: F32, finger: Int = 1) {
  pixel = @view.pixel_of(vec2(x, y)).to_f64()
  @tab.finger_move(css("canvas"), pixel.x, pixel.y, finger: finger)
}

// Slides a finger from one heap over another, and keeps it there.
pub fn Player.hold_heap_by_finger(self, from: HeapId, over: HeapId) {
  @touch(places.of_heap(from).x, places.of_heap(from).y)
  @slide_to(places.of_heap(over).x, places.of_heap(over).y)
}

pub fn Player.tip_by_finger(self, from: HeapId, onto: HeapId) {
  @hold_heap_by_finger(from, onto)
  @tab.finger_up()
}

// Drags between two pixels, by a finger or the mouse.
pub fn Player.drag_pixels(self, from: (F64, F64), to: (F64, F64), is_by_finger: Bool) {
  if is_by_finger {
    @tab.finger_down(css("canvas"), from.0, from.1)
    @tab.finger_move(css("canvas"), to.0, to.1)
    @tab.finger_up()
  } else {
    @tab.point_at(css("canvas"), from.0, from.1)
    @tab.pointer_down()
    @tab.point_at(css("canvas"), to.0, to.1)
    @tab.pointer_up()
  }
}

// Pinches outward from a place, as far as the page will zoom. `view` stays as it was.
pub fn Player.spread_fingers(self, x: F32, y: F32) {
  (pixel, fingers) = (@view.pixel_of(vec2(x, y)).to_f64(), [(1, -1.0), (2, 1.0)])
  for (finger, side) in fingers {
    @tab.finger_down(css("canvas"), pixel.x, pixel.y + side * 10.0, finger: finger)
  }

  for (finger, side) in fingers {
    @tab.finger_move(css("canvas"), pixel.x, pixel.y + side * 41.0, finger: finger)
  }

  for (finger, _) in fingers { @tab.finger_up(finger: finger) }
}

// Zooms all the way in on a heap, and finds the new view by where that heap's label has gone.
pub fn Player.zoom_in_on(edit self, id: HeapId, label: Str) {
  place = places.of_heap(id)
  @spread_fingers(place.x, place.y)
  box = @tab.bounding_box(css(".heap-label", text: label))
  top = vec2(F32(box.x + box.width / 2.0), F32(box.y - box.height * 0.2))
  @view = @view.zoomed(4, top - vec2(0, 0.4 * 4 * @view.scale) - @view.pixel_of(place) * 4)
}

// ## The keyboard

// Presses an arrow key until the cursor has gone this many plots. Each press is half a plot.
pub fn Player.steer(self, key: Str, plots: F64) {
  for _ in 0..(plots * 2.0).to_int_clamped() { @tab.press(key) }
}

// This is for a wide window, where the land isn't turned.
pub fn Player.steer_between(self, from: (F64, F64), to: (F64, F64)) {
  @steer(if to.0 < from.0 { "left" } else { "right" }, (to.0 - from.0).abs())
  @steer(if to.1 < from.1 { "up" } else { "down" }, (to.1 - from.1).abs())
}

// ## What is saved

pub fn Player.saved_text(self) -> Text {
  @tab.stored(:local, works_key) else panic("Nothing is saved.")
}

pub fn Player.saved_world(self) -> World { saved.read(@saved_text()).0 }

pub fn Player.grams_in_heaps(self) -> List<Int> {
  @saved_world().works.stock.heaps.map(pile => pile.weight()).filter(grams => grams > 0)
}

// ## What the page says

pub fn Player.messages(self) -> List<Text> {
  @tab.texts(css(".toast")).map(text => text.replace("×", "").trim())
}

pub fn Player.heap_labels(self) -> List<Text> { @tab.texts(css(".heap-label")) }

// The purity on the card, if that's a heap's.
pub fn Player.heap_on_card(self) -> Text? {
  (purity, rest) = (try @tab.texts(css(".verdict")).first()).cut_text(" pure")
  if rest is none { none } else { purity }
}

// What the card says of a mineral in the pond under the pointer.
pub fn Player.kilograms_settled(self, mineral: Str) -> Int {
  text = @tab.texts(css(".gauge-{mineral} small"))[0]
  text.replace(",", "").replace(" kg settled", "").to_int() else panic("That isn't a weight.")
}

// Opens the ledger, reads each row by its name, and closes it again.
pub fn Player.read_ledger(self) -> Map<Text, Minerals> {
  @tab.click("Ledger")
  cells = @tab.texts(css(".ledger tbody tr > *"))
  @tab.click("Close")
  var rows = Map<Text, Minerals>()
  for row in cells.chunks(4) {
    rows[row[0]] = Minerals.by(
      mineral => row[1 + Int(mineral)].replace(",", "").to_int() else panic("That isn't a weight.")
    )
  }

  rows
}

// Opens the list of orders, reads each of its lines but the first two, and closes it again.
pub fn Player.read_orders(self) -> List<Text> {
  @tab.click("Orders")
  lines = @tab.texts(css(".next-call, .orders h3, .orders li > :not(.order-bar)"))
  @tab.click("Close")
  lines
}

// The state of the pace, the crew's switch and the dialogs, to compare with another time.
pub fn Player.controls(self) -> List<Int> {
  [
    "[aria-label=Pause][aria-pressed=true]", "[aria-label=Play][aria-pressed=true]", ":checked",
    "dialog",
  ].map(selector => Int(@tab.count(css(selector))))
}

// ## Where things are

// How many plots it is from a place to the middle of something on the page.
pub fn Player.distance_to(self, target: Str, x: F32, y: F32) -> F32 {
  box = @tab.bounding_box(target)
  middle = vec2(F32(box.x + box.width / 2.0), F32(box.y + box.height / 2.0))
  (@view.land_under(middle) - vec2(x, y)).length()
}

// Whether something on the page lies over a place.
pub fn Player.is_under(self, target: Str, x: F32, y: F32) -> Bool {
  pixel = @view.pixel_of(vec2(x, y)).to_f64()
  @tab.bounding_boxes(target)
    .any(box => box.x <= pixel.x <= box.x + box.width and box.y <= pixel.y <= box.y + box.height)
}

// Whether anything that matches one target lies over anything that matches the other.
pub fn Player.has_any_overlap(self, target: Str, other: Str) -> Bool {
  boxes = @tab.bounding_boxes(other)
  @tab.bounding_boxes(target).any(box => boxes.any(it => it.overlaps(box)))
}

// ## The picture

pub type Hue = white | gray | red | brown | yellow | green | blue | pink

// Draws a frame, for `color_at` to read.
pub fn Player.look(self) {
  @tab.set_gpu_drawing(true)
  wait(1s / frames_a_second)
  @tab.set_gpu_drawing(false)
}

pub fn Player.color_at(self, x: F32, y: F32) -> TestColor {
  pixel = @view.pixel_of(vec2(x, y))
  @tab.color_at(css("canvas"), F64(pixel.x), F64(pixel.y))
}

// The median red, green and blue round a place, which a glint or a raindrop doesn't sway.
pub fn Player.color_round(self, x: F32, y: F32) -> [Int; 3] {
  colors = List.filled_by(5, k => @color_at(x + F32(k - 2) * 0.06, y))
  [
    colors.map(it => it.r).sorted()[2],
    colors.map(it => it.g).sorted()[2],
    colors.map(it => it.b).sorted()[2],
  ]
}

// What a person would call the color at a place.
pub fn Player.hue_at(self, x: F32, y: F32) -> Hue {
  color = @color_at(x, y)
  (r, g, b) = (Int(color.r), Int(color.g), Int(color.b))
  (most, least) = (max(r, max(g, b)), min(r, min(g, b)))
  if most - least < 25 {
    return if least > 195 { :white } else { :gray }
  }

  if most == b { return :blue }
  if most == g { return :green }
  if b > g { return :pink }
  if r > g * 2 { :red } else if r > 190 and g > 175 and b < 130 { :yellow } else { :brown }
}

// Whether any of a small grid of points round a place has this hue. It finds things that move.
pub fn Player.sees_near(self, x: F32, y: F32, hue: Hue) -> Bool {
  for k in 0..49 {
    if @hue_at(x + F32(k % 7 - 3) / 10, y + F32(k / 7 - 3) / 10) == hue { return true }
  }

  false
}
