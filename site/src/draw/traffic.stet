// Everything that's on the trails: the ants, and the seeds from the plant to the nest.
import graphics { RenderPass }
import shading { direction }
import ../meadow/map { Path }
import ../meadow/meadow { Meadow }
import ../meadow/pose { Pose }
import ../rules/trail { Trail }
import ./ants { Figure }
import ./light { Shot }
import ./palette
import ./seeds { Grain }

data Traffic { figures: List<Figure> = [], grains: List<Grain> }

pub fn draw(edit pass: RenderPass, meadow: Meadow, shot: Shot) {
  var traffic = Traffic { grains: meadow.deliveries.map(each => Grain.rolling(each, shot.time)) }
  for on, trail in meadow.colony.trails {
    traffic.add_loose_seeds(trail, meadow.paths[on])
    traffic.add_ants(trail, meadow.paths[on])
  }

  ants.draw(edit pass, traffic.figures, shot)
  seeds.draw(edit pass, traffic.grains, shot)
}

// The ripe seed hangs from the plant, where an ant at the end of the trail can reach it.
fn Traffic.add_loose_seeds(edit self, trail: Trail, path: Path) {
  end = path.plant()
  crosswise = end.outward.perpendicular()
  @grains.push(Grain { seed: trail.ripe, at: end.at + end.outward * 8, lengthwise: crosswise })
  for lying in trail.fallen {
    any_way = direction(F32(lying.at % 1000))
    @grains.push(Grain { seed: lying.seed, at: path.spot_at(lying.at).at, lengthwise: any_way })
  }
}

fn Traffic.add_ants(edit self, trail: Trail, path: Path) {
  for index, worker in trail.ants {
    pose = Pose.of(trail, path, index)
    @figures.push(Figure { pose, color: palette.caste_color(worker.caste), habit: worker.habit })
    seed = worker.load else continue
    crosswise = pose.forward.perpendicular()
    @grains.push(Grain { seed, at: pose.jaws() + pose.forward, lengthwise: crosswise, height: 1.6 })
  }
}
