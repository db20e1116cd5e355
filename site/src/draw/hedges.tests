import ../helpers/countries { settled }
import ../helpers/registers { past_in }

test "a hedge inside a furlong only grows on a boundary between fields" {
  country = settled(1, 700)
  past = past_in(country.land, each(1100, 1500))
  var inner = 0
  for hedge in hedges(country, past) {
    middle = hedge.from.mix(hedge.to, 0.5)
    for furlong, assart in country.frontier.assarts {
      layout = assart.plot.layout
      if layout.outline.distance_to(middle) > -0.5 { continue }
      first = country.land.furlongs[furlong].first_ridge
      aside = layout.along.perpendicular() * 0.5
      (left, right) = (layout.ridge_nearest(middle - aside), layout.ridge_nearest(middle + aside))
      expect past.ridges[first + left].deed != past.ridges[first + right].deed
      inner += 1
    }
  }

  expect inner > 5
}

test "a hedge inside a furlong isn't there before it has taken root" {
  country = settled(1, 300)
  past = past_in(country.land, country.year)
  inner = hedges(country, past).filter(hedge => {
    country.frontier.is_near_fields(hedge.from.mix(hedge.to, 0.5), -0.5)
  })

  expect inner.size > 0 and inner.all(hedge => hedge.rooted <= F32(past.year))
}
