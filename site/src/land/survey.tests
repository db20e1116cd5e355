import ../helpers/terrains { is_near }

test "the blocks fill the map inside its border, and don't overlap" {
  survey = Survey.new(each(1, 2, 3))
  var total: F32 = 0
  for block in survey.blocks {
    total += block.outline.area()
    expect survey.blocks.count(other => other.outline.distance_to(block.outline.middle()) < 0) == 1
  }

  expect is_near(total, 498 * 306, within: 20)
  expect 120 < survey.blocks.size < 260
}

test "the paths join every junction, and none cuts through a block" {
  survey = Survey.new(each(1, 2, 3))
  var reached: List<Size> = [0], done = 0
  while done < reached.size {
    here = survey.junctions[reached[done]]
    for next in here.neighbors {
      if not reached.has(next) { reached.push(next) }
      midway = here.at.mix(survey.junctions[next].at, 0.5)
      expect survey.blocks.all(block => block.outline.distance_to(midway) > -2 * tolerance)
    }

    done += 1
  }

  expect reached.size == survey.junctions.size
}
