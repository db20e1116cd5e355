// Which part of the country the window shows. The country always fills the window.
import shading { Camera2d, Vec2, vec2 }
import extra/gestures { Motion }
import extra/zoomable/zoom { Extent, Zoom }
import ./draw/bend
import ./land/terrain { extent }

pub const closest = 12.0

// The window's size is in CSS pixels.
pub data Camera { zoom: Zoom = Zoom(), width: F64 = 1280.0, height: F64 = 800.0 }

// How many pixels a rod takes when the camera is all the way out.
fn Camera.widest_scale(self) -> F64 { max(@width / F64(extent.x), @height / F64(extent.y)) }

// How many pixels a rod takes now.
pub fn Camera.scale(self) -> F64 { @widest_scale() * @zoom.scale }

pub fn Camera.follow(edit self, motion: Motion) {
  across = Extent.new(@width, F64(extent.x) * @widest_scale())
  down = Extent.new(@height, F64(extent.y) * @widest_scale())
  @zoom.follow(motion, across, down, closest)
}

pub fn Camera.resize(edit self, width: F64, height: F64) {
  (@width, @height) = (max(width, 1.0), max(height, 1.0))

  // A motion that goes nowhere still pulls the picture back over the window's edges.
  @follow(Motion { x: @width / 2.0, y: @height / 2.0 })
}

// The part of the picture that shows, in rods.
pub fn Camera.frame(self) -> Camera2d {
  size = vec2(F32(@width), F32(@height)) / F32(@scale())
  Camera2d { top_left: vec2(F32(@zoom.x), F32(@zoom.y)) * extent - size / 2, size }
}

// The place on the map that's under a pixel.
pub fn Camera.place_at(self, x: F64, y: F64) -> Vec2 {
  frame = @frame()
  bend.to_map(frame.top_left + vec2(F32(x / @width), F32(y / @height)) * frame.size)
}

// The pixel that a place on the map is drawn at.
pub fn Camera.pixel_of(self, place: Vec2) -> (F64, F64) {
  frame = @frame()
  share = (bend.to_picture(place) - frame.top_left) / frame.size
  (F64(share.x) * @width, F64(share.y) * @height)
}
