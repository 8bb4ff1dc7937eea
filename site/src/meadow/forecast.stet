// What a trail's crew is about to do, found by running a copy of the trail.
import ../rules/ant { Ant, Answer, Habit, is_offering }
import ../rules/pace { Caste, ticks_per_second }
import ../rules/trail { Trail }
import ./crop { Crop }

pub const forecast_seconds = 20
const ticks_per_sample = 6

// The work grows with the square of the crew, and for this many it takes a frame or two.
pub const largest_crew = 50

// `out` runs from 0.0 at the nest to 1.0 at the plant.
pub data Sample { seconds: F64, out: F64, is_laden: Bool }

// An ant's answer to the carrier at `giver`, while the two are still face to face.
pub data Refusal { giver: Size, reason: Answer }

// One ant's near future. It `picks_up` seeds from the plant or the ground, and `takes` them from
// nestmates. `refusals` has its reason for each seed that it lets go by.
pub data Outlook {
  caste: Caste,
  habit: Habit = :helper,
  margin: Int = 0,
  samples: List<Sample> = [],
  picks_up: Size = 0,
  takes: Size = 0,
  refusals: List<Answer> = [],
  refusing: List<Refusal> = [],
}

// The result is in the order of the trail's ants.
pub fn forecast(take trail: Trail, crop: Crop, on: Size, now: Int) -> List<Outlook> {
  proved require trail.ants.size <= largest_crew

  var outlooks = trail.ants.map(worker => Outlook {
    caste: worker.caste,
    habit: worker.habit,
    margin: worker.margin,
  })

  for ahead in 1..=forecast_seconds * ticks_per_second {
    was_empty = trail.ants.map(worker => worker.load is none)
    trail.ripe = crop.ripe_at(on, now + ahead)
    handovers = trail.step()
    for index, edit outlook in outlooks {
      worker = trail.ants[index]
      taken_from = handovers.first_where(handover => handover.taker == index)?.giver
      if taken_from is not none {
        outlook.takes += 1
      } else if was_empty[index] and worker.load is not none {
        outlook.picks_up += 1
      }

      outlook.note(refusals_by(worker, trail), taken_from)
      if (now + ahead) % ticks_per_sample == 0 { outlook.sample(worker, trail, ahead) }
    }
  }

  for edit outlook in outlooks { outlook.note([], none) }
  outlooks
}

fn refusals_by(worker: Ant, trail: Trail) -> List<Refusal> {
  var found = List<Refusal>()
  for giver, carrier in trail.ants {
    if is_offering(carrier, worker) and carrier.load is some(seed) {
      reason = worker.answer(carrier.caste, seed, trail.footholds(carrier, worker))
      if reason != :accepts { found.push(Refusal { giver, reason }) }
    }
  }

  found
}

// Two ants take many ticks to pass each other, and the answer may change with the ground. So a
// refusal only counts when their meeting ends without a handover.
fn Outlook.note(edit self, take refusing: List<Refusal>, taken_from: Size?) {
  for earlier in @refusing {
    is_over = not refusing.any(still => still.giver == earlier.giver)
    if is_over and taken_from != earlier.giver { @refusals.push(earlier.reason) }
  }

  @refusing = refusing
}

fn Outlook.sample(edit self, worker: Ant, trail: Trail, ticks_ahead: Int) {
  @samples.push(Sample {
    seconds: F64(ticks_ahead) / ticks_per_second,
    out: F64(worker.at) / F64(trail.length),
    is_laden: worker.load is not none,
  })
}
