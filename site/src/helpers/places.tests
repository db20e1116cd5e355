// Places in the opening country, in rods east and south of the map's top left corner.
import shading { vec2 }

pub const woolley = vec2(160, 103)
pub const bramstead = vec2(345, 85)
pub const fernden = vec2(263, 213)

// A hamlet that's founded here is the fourth, and has room for its church only if that's turned.
pub const holhurst = vec2(433, 224)

// Two of Woolley's fields, named by where they lie from it, since their holders keep changing.
pub const north_field = vec2(176, 84)
pub const east_field = vec2(220, 119)
