// What a pixel of the picture looks like.
import test_tabs { TestColor }

pub fn brightness(color: TestColor) -> Int { (color.r + color.g + color.b) / 3 }

pub fn is_green(color: TestColor) -> Bool { color.g > color.r and color.g > color.b }

// Leaves are darker than grass or crops, even in the sun.
pub fn is_foliage(color: TestColor) -> Bool { is_green(color) and brightness(color) < 100 }

pub fn is_water(color: TestColor) -> Bool { color.b > color.r + 25 and color.b > 90 }

// Dust is pale brown in the sun, and gray in the shade.
pub fn is_dusty(color: TestColor) -> Bool {
  color.r + 8 > color.g and color.b * 3 > color.r * 2 and color.b > 65
}

pub fn is_golden(color: TestColor) -> Bool { color.r > color.g > color.b + 30 and color.r > 140 }
