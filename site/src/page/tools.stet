// What the pointer can be used for.
import ../land/plot { village_radius }
import ../land/terrain { Brush }

pub table Tool | label: Str   | brush: Brush? | hint: Str {
  touch        | "Touch"      | none          | "Touch a field to see its descent. Drag to move, and scroll to zoom."
  hamlet       | "Hamlet"     | none          | "Touch the forest to found a hamlet there."
  pestilence   | "Pestilence" | none          | "Touch a village to strike it, as the Black Death did in 1349."
  loam         | "Loam"       | :loam         | "Loam is the best of soils, and worth a long walk."
  clay         | "Clay"       | :clay         | "Clay is hard to clear, but bears well if its furrows run downhill."
  sand         | "Sand"       | :sand         | "Sand is easy to clear, and bears little. Pines grow on it."
  hill         | "Hill"       | :hill         | "Hold to raise the ground. A gentle slope drains, and a steep one stays wooded."
  hollow       | "Hollow"     | :hollow       | "Hold to lower the ground. Oxen can't climb out of a pit."
  stream       | "Stream"     | :stream       | "Draw a stream through the woods. Its banks become meadows."
}

// Whether it works on a village's green, or where one would be, and not right under the pointer.
pub fn Tool.has_site(self) -> Bool { self is :hamlet | :pestilence }

// How far from the pointer or the site it works, in rods.
pub fn Tool.reach(self) -> F32? {
  if @has_site() { village_radius } else { terrain.radius(try @brush) }
}
