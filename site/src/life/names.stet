// Names for people and places.
import random { Rng }

const men: List<Text> = [
  "Adam", "Alan", "Aldred", "Col", "Cuthbert", "Edgar", "Edmund", "Edric", "Giles", "Godric",
  "Hamo", "Hugh", "John", "Leofric", "Martin", "Odo", "Osbert", "Piers", "Ralph", "Robin", "Simon",
  "Thomas", "Walter", "Wat", "William", "Wulfric",
]

const women: List<Text> = [
  "Agnes", "Aldith", "Alice", "Amice", "Avis", "Beatrice", "Cecily", "Edith", "Ellen", "Emma",
  "Godiva", "Hawise", "Hilda", "Isabel", "Joan", "Juliana", "Lettice", "Mabel", "Margery", "Maud",
  "Mildred", "Rose", "Sibyl", "Wymark",
]

const families: List<Text> = [
  "Ashdown", "Atwell", "Barley", "Brock", "Carter", "Coppin", "Crowe", "Dunnock", "Fairweather",
  "Finch", "Fowler", "Garland", "Goodacre", "Greenway", "Hayward", "Heron", "Hogg", "Hurdle",
  "Lark", "Longstaff", "Marl", "Nokes", "Oxley", "Partridge", "Peascod", "Reeve", "Rudd",
  "Shepherd", "Sparrow", "Stott", "Swain", "Thatcher", "Todd", "Underwood", "Webb", "Woodward",
  "Wren",
]

const place_beginnings: List<Text> = [
  "Ash", "Oak", "Thorn", "Hazel", "Elm", "Brack", "Hart", "Wool", "Bram", "Fern", "Hol", "Buck",
  "Wither",
]

const place_endings: List<Text> = ["ley", "stead", "den", "hurst", "ham", "wick", "cote"]

// A Christian name that isn't one of those that are taken.
pub fn given_name(edit rng: Rng, is_woman: Bool, taken: [Text]) -> Text {
  free = (if is_woman { women } else { men }).filter(name => not taken.has(name))
  rng.choice(free) else panic("no family has that many children")
}

// Each of the first 37 numbers has a different name.
pub fn family_name(number: Size) -> Text { families[number * 10 % families.size] }

// Each of the first 91 numbers has a different name.
pub fn place_name(number: Size) -> Text {
  place_beginnings[number % place_beginnings.size] + place_endings[number % place_endings.size]
}

expect Set.of(List.filled_by(37, family_name)).size == 37
expect Set.of(List.filled_by(91, place_name)).size == 91
