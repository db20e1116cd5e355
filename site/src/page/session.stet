// What the controls are set to and can do, and what they've last been told of the world.
import shading { Vec2 }
import ../life/country { first_year }
import ../report { Report }
import ../world { Edition, Pace, Settings, World }
import ./orders
import ./stroke
import ./tools { Tool }
import ./viewport

pub var settings = Settings {}
pub var tool = Tool.touch
pub var report = Report {}
pub var wanted_year = first_year

// The edition of the world that the report is of.
var reported = Edition {}

pub fn keep_up_with(world: World) {
  @wanted_year = world.wanted_year()
  if replace(edit @reported, world.edition) != world.edition { @report = Report.of(world) }
}

pub fn set_pace(pace: Pace) { @settings.pace = pace }

pub fn toggle_low_sun() { @settings.is_sun_low = not @settings.is_sun_low }

pub fn toggle_owners() { @settings.shows_owners = not @settings.shows_owners }

pub fn slide_to(year: Int) {
  @wanted_year = year
  orders.give(:slide_to(year))
}

pub fn pause_in(year: Int) {
  set_pace(:paused)
  @wanted_year = year
  orders.give(:go_to(year))
}

pub fn pick_up(tool: Tool) {
  if tool != @tool { orders.give(:call_off_exchange) }
  @tool = tool
  @settings.shows_soil = tool.brush is not none
}

pub fn start_over() {
  orders.give(:start_over(Random.below(1_000_000)))
  pick_up(:hamlet)
  @settings.pace = :steady
  viewport.zoom_right_out()
}

// A descent stays open with any tool in hand, but the next touch has to pick a field.
pub fn begin_exchange() {
  pick_up(:touch)
  set_pace(:paused)
  orders.give(:begin_exchange)
}

// A key that's held down repeats, and that's all one stroke, or one use of any other tool.
pub fn use_tool(place: Vec2, is_repeat: Bool = false) {
  stroke.abandon()
  if @tool.brush is some(brush) { orders.give(:paint(brush, place, place, is_repeat)) }
  if @tool == :touch and not is_repeat { orders.give(:touch(place)) }
  if @tool == :hamlet and not is_repeat { orders.give(:found(place)) }
  if @tool == :pestilence and not is_repeat { orders.give(:strike(place)) }
}

pub fn undo() { orders.give(:undo) }

pub fn let_go() { orders.give(:touch(none)) }
