// What a handover leaves behind, and what a delivery does.
import ../rules/pace { Caste, Seed }
import ../rules/trail { Handover, Trail }
import ./map { Path, Spot }

// The wind has taken a husk after this long, so the bands show only what's happening now.
pub const husk_seconds: F32 = 36
pub const rolling_seconds: F32 = 4

// A pinch of husk, which fell at `time` when a worker of the caste `taker` took a seed.
pub data Husk { spot: Spot, taker: Caste, time: F32 }

// A seed that was tipped over the rim of the nest at `spot`, and is rolling down into it.
pub data Delivery { seed: Seed, spot: Spot, nest: Size, time: F32 }

// How far from the nest the seed changed hands, which is midway between the two ants' jaws.
pub fn place_of(handover: Handover, trail: Trail) -> Int {
  (giver, taker) = (trail.ants[handover.giver], trail.ants[handover.taker])
  (giver.at - giver.caste.reach + taker.at + taker.caste.reach) / 2
}

pub fn Husk.of(handover: Handover, trail: Trail, path: Path, time: F32) -> Husk {
  Husk {
    spot: path.spot_at(place_of(handover, trail)),
    taker: trail.ants[handover.taker].caste,
    time,
  }
}
