// Where the mouse and the keyboard are pointing on the map.
import shading { Vec2 }
import ../world { World }
import ./tools { Tool }
import ./viewport

// Where a mouse is over the map, for the ring that shows a tool's reach.
pub var cursor: (F64, F64)? = none

// Where the keyboard uses a tool, as shares of the window's width and height.
pub var aim: (F64, F64) = (0.5, 0.5)

// Where each of those would put a hamlet or a pestilence, if that's the tool in hand.
pub var cursor_site: Vec2? = none
pub var aim_site: Vec2? = none

pub fn move_cursor(pixel: (F64, F64)?) { @cursor = pixel }

pub fn move_aim(dx: F64, dy: F64) {
  @aim = (
    (@aim.0 + dx / viewport.camera.width).clamp(0.0, 1.0),
    (@aim.1 + dy / viewport.camera.height).clamp(0.0, 1.0),
  )
}

pub fn aimed_place() -> Vec2 {
  viewport.camera.place_at(@aim.0 * viewport.camera.width, @aim.1 * viewport.camera.height)
}

pub fn find_sites(world: World, tool: Tool) {
  @cursor_site = site_for(world, tool, @cursor.map(((x, y)) => viewport.camera.place_at(x, y)))
  @aim_site = site_for(world, tool, aimed_place())
}

fn site_for(world: World, tool: Tool, place: Vec2?) -> Vec2? {
  match tool {
    :hamlet => world.site_for(try place)
    :pestilence => world.green_to_strike(try place)
    else => none
  }
}
