// What the plain models of a pestilence and of an exchange have in common. It uses nothing of
// rules/holdings or rules/pestilence.
import ../life/country { Country }
import ../rules/register { Strip, Tenure }
import ./registers { past_in }

// `age` is lower for an older deed.
pub data Field { furlong: Size, strip: Strip, area: Int, tenure: Tenure, age: Size }

pub fn Field.is_held_by(self, households: [Size]) -> Bool {
  @tenure is :plowland(id) and households.has(id)
}

// All of them, as they lie.
pub fn fields_in(country: Country) -> List<Field> {
  var fields = List<Field>()
  for at, ridge in country.land.ridges {
    age = ridge.deed else continue
    deed = country.land.deeds[age]
    if at != deed.strip.from { continue }
    area = country.land.ridges[at..deed.strip.to].sum(it => it.area)
    fields.push(Field { furlong: ridge.furlong, strip: deed.strip, area, tenure: deed.tenure, age })
  }

  fields
}

// Everyone's fields, once these households have joined their own where they lie side by side.
pub fn joined_by(households: [Size], fields: [Field]) -> List<(Strip, Tenure)> {
  var joined = List<(Strip, Tenure)>()
  for k, field in fields {
    is_with_last = field.is_held_by(households)
      and fields.get(k - 1) is some(last)
      and (last.tenure, last.furlong, last.strip.to)
        == (field.tenure, field.furlong, field.strip.from)
    from = if is_with_last { joined.remove(joined.size - 1).0.from } else { field.strip.from }
    joined.push((Strip { from, to: field.strip.to }, field.tenure))
  }

  joined
}

pub fn boundaries(country: Country) -> List<Bool> {
  past_in(country.land, country.year).ridges.map(ridge => ridge.boundary is not none)
}

// Within a furlong, one stands wherever two deeds meet, unless both are of pasture.
pub fn expect_boundaries_stand(country: Country) {
  land = country.land
  past = past_in(land, country.year)
  is_pasture =
    land.ridges.map(ridge => ridge.deed is some(id) and land.deeds[id].tenure == :pasture)
  for at in 1..land.ridges.size {
    (left, right) = (land.ridges[at - 1], land.ridges[at])
    if left.furlong != right.furlong { continue }
    expect (past.ridges[at].boundary?.standing_since is not none)
      == (left.deed != right.deed and not (is_pasture[at - 1] and is_pasture[at]))
  }
}
