// Plain ground, and a way to compare its measurements.
import ../land/terrain { Ground, Terrain }

pub fn level_loam() -> Terrain { Terrain.of(_ => Ground {}) }

pub fn is_near(a: F32, b: F32, within: F32 = 0.01) -> Bool { (a - b).abs() <= within }
