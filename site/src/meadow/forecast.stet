// What a trail's crew is about to do, found by running a copy of the trail.
import ../rules/ant { Ant, Answer, are_meeting }
import ../rules/pace { Caste, ticks_per_second }
import ../rules/trail { Trail }
import ./crop { Crop }

pub const forecast_seconds = 20
const ticks_per_sample = 6

// `out` runs from 0.0 at the nest to 1.0 at the plant.
pub data Sample { seconds: F64, out: F64, is_laden: Bool }

// One ant's near future. It `picks_up` seeds from the plant or the ground, and `takes` them from
// nestmates. `refusals` has its reason for each seed that it lets go by.
pub data Outlook {
  caste: Caste,
  samples: List<Sample> = [],
  picks_up: Size = 0,
  takes: Size = 0,
  refusals: List<Answer> = [],
  is_refusing: Bool = false,
}

// The result is in the order of the trail's ants.
pub fn forecast(take trail: Trail, crop: Crop, on: Size, now: Int) -> List<Outlook> {
  var outlooks = trail.ants.map(worker => Outlook { caste: worker.caste })
  for ahead in 1..=forecast_seconds * ticks_per_second {
    was_empty = trail.ants.map(worker => worker.load is none)
    trail.ripe = crop.ripe_at(on, now + ahead)
    handovers = trail.step()
    for index, edit outlook in outlooks {
      worker = trail.ants[index]
      if handovers.any(handover => handover.taker == index) {
        outlook.takes += 1
      } else if was_empty[index] and worker.load is not none {
        outlook.picks_up += 1
      }

      outlook.note(refusal_by(worker, trail))
      if (now + ahead) % ticks_per_sample == 0 { outlook.sample(worker, trail, ahead) }
    }
  }

  outlooks
}

fn refusal_by(worker: Ant, trail: Trail) -> Answer? {
  giver = try trail.ants.first_where(other => are_meeting(other, worker))
  answer = worker.answer(giver.caste, try giver.load, trail.footholds(giver, worker))
  if answer == :accepts { none } else { answer }
}

// Two ants take many ticks to pass each other, but that's only one refusal.
fn Outlook.note(edit self, refusal: Answer?) {
  if refusal is some(reason) and not @is_refusing { @refusals.push(reason) }
  @is_refusing = refusal is not none
}

fn Outlook.sample(edit self, worker: Ant, trail: Trail, ticks_ahead: Int) {
  @samples.push(Sample {
    seconds: F64(ticks_ahead) / ticks_per_second,
    out: F64(worker.at) / F64(trail.length),
    is_laden: worker.load is not none,
  })
}
