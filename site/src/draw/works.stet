// What people had made by the year that's shown, ready for the GPU to draw.
import gpu
import ../world { World }
import ./clearings { Clearing }
import ./crowns { Crown }
import ./fields { FurlongLook, RidgeLook }
import ./hedges { Hedge, bushes_per_piece }
import ./highlights { Highlight }
import ./houses { House }
import ./lanes { Lane }
import ./platforms { Platform }
import ./smoke { Puff, puffs_per_house }
import ./stage { Now }

pub data Works {
  clearings: gpu.Buffer<Clearing>,
  furlongs: gpu.Buffer<FurlongLook>,
  ridges: gpu.Buffer<RidgeLook>,
  lanes: gpu.Buffer<Lane>,
  hedges: gpu.Buffer<Hedge>,
  houses: gpu.Buffer<House>,
  platforms: gpu.Buffer<Platform>,
  orchards: gpu.Buffer<Crown>,
  highlights: gpu.Buffer<Highlight>,
}

pub fn Works.new(world: World) -> Works {
  (country, past, churches) = (world.country(), world.past, world.churches.all)
  Works {
    clearings: gpu.Buffer.of(clearings.clearings(country, churches, past)),
    furlongs: gpu.Buffer.of(fields.furlong_looks(country)),
    ridges: gpu.Buffer.of(fields.ridge_looks(country, past)),
    lanes: gpu.Buffer.of(lanes.lanes(country, past.year).flat_map(lane => lane.pieces())),
    hedges: gpu.Buffer.of(hedges.hedges(country, past).flat_map(hedge => hedge.pieces())),
    houses: gpu.Buffer.of(houses.houses(country, churches, past.year)),
    platforms: gpu.Buffer.of(platforms.platforms(country, past.year)),
    orchards: gpu.Buffer.of(houses.orchards(country, past.year)),
    highlights: gpu.Buffer.of(highlights.highlights(country, past, world.touched?.ridge)),
  }
}

pub fn Works.bushes(self, now: Now) -> gpu.Buffer<Crown> {
  gpu.Buffer.filled_by(@hedges.size * bushes_per_piece, number => {
    @hedges.items()[number / bushes_per_piece].bush(number % bushes_per_piece, now)
  })
}

pub fn Works.smoke(self, now: Now) -> gpu.Buffer<Puff> {
  gpu.Buffer.filled_by(@houses.size * puffs_per_house, number => {
    Puff.of(@houses.items()[number / puffs_per_house], number % puffs_per_house, now)
  })
}
