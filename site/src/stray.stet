// Tells a press that was meant from one that was aimed at a button which has just gone. Nothing
// here is given a secret, so how a press is taken can't give one away.
import json { Json }
import page
import ./tab_storage
import ./views/point { Point }

const wary_time = 1.5s

// A finger that lands this near a button may still press it.
const finger_reach = 16.0

pub type Press = meant | stray

// A part of the window.
data Area { x: F64, y: F64, width: F64, height: F64 }
Area is Json

fn Area.has(self, spot: Point) -> Bool {
  @x <= spot.x <= @x + @width and @y <= spot.y <= @y + @height
}

fn within_reach(spot: Point) -> Area {
  side = 2.0 * finger_reach
  Area { x: spot.x - finger_reach, y: spot.y - finger_reach, width: side, height: side }
}

// Where the button was. A reload puts a private card away too, so this has to outlast one.
var vacated: List<Area> = json.try_decode<List<Area>>(tab_storage.vacated_note()) else []

// Where the pointer last went down. A click doesn't say, since the browser moves a tap onto the
// nearest button.
var pressed_at: Point? = none
var began_stray = false

task stop_being_wary {
  run while not @vacated.is_empty()
  restart on @vacated

  await sleep(wary_time)
  vacate([])
}

fn vacate(areas: List<Area>) {
  @vacated = areas
  tab_storage.keep_vacated_note(if areas.is_empty() { none } else { json.encode(areas) })
}

fn is_vacated(spot: Point) -> Bool { @vacated.any(area => area.has(spot)) }

// A press doesn't bubble out of a dialog, so one that calls `end_press` has to call this too.
pub fn begin_press(down: PointerEvent) {
  spot = Point { x: down.client_x, y: down.client_y }
  @pressed_at = spot
  @began_stray = is_vacated(spot)
}

// Ends the press that made this click. It was stray if its spot was vacated when it began, or has
// been since.
pub fn end_press(click: PointerEvent) -> Press {
  spot = spot_of(click) else return :meant
  is_stray = @began_stray or is_vacated(spot)
  @began_stray = false
  if is_stray { :stray } else { :meant }
}

// A click that comes from a key has no spot.
fn spot_of(click: PointerEvent) -> Point? {
  if click.click_count > 0 { @pressed_at } else { none }
}

// Call this just before the button with this id goes, with the click on it if that's why.
pub fn note_going(button_id: Str, click: PointerEvent?) {
  box = page.rect(page.id_selector(button_id)) else return
  var areas: List<Area> = [Area { x: box.x, y: box.y, width: box.width, height: box.height }]
  if click is some(own) and spot_of(own) is some(spot) { areas.push(within_reach(spot)) }
  vacate(areas)
}
