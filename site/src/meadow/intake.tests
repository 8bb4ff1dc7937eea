import shading { vec2 }
import ./brush { Brush }
import ./ladybird { Ladybird }
import ./map
import ./meadow { Meadow, Meddling }
import ./samples {
  dab_on, great_nest, last_minutes, poppy_nest, wheat_nest, wheat_trail, whole_meadow,
}

test "the readings cover five minutes or as much as has passed, and old marks go with them" {
  var intake = Intake()
  expect intake.readings() == [Reading { seeds: 0, is_marked: false }]

  // In its nth second, this nest receives n seeds.
  for now in 1..=500 {
    intake.start_second(now * (now + 1) / 2)
    if now is 30 | 200 { intake.mark() }

    var expected = List<Reading>()
    for second in max(now - 300, 0)..=now {
      var seeds = 0
      for earlier in max(second - 59, 1)..=second { seeds += earlier }
      expected.push(Reading { seeds, is_marked: second is 30 | 200 })
    }

    expect intake.readings() == expected and intake.last_minute() == expected.last()?.seeds
  }
}

test "at each whole second the nests add up to the last minute's deliveries, and hold until the next" {
  var meadow = Meadow(1), delivered: List<Int> = [0]
  meadow.ladybird = Ladybird()
  for second in 1..=400 {
    held = last_minutes(meadow)
    for _ in 0..59 { meadow.step() }
    expect last_minutes(meadow) == held

    meadow.step()
    delivered.push(meadow.colony.ledger().delivered)
    expect last_minutes(meadow).sum() == delivered[second] - delivered[max(second - 60, 0)]
  }
}

test "a nest whose ants are all in the jar comes down to 0, and the others go on" {
  var meadow = Meadow(1)
  meadow.run_for(70)
  for _ in 0..30 { meadow.step() }
  meadow.meddle(:pluck_all(Brush.dab(map.clearings[poppy_nest].center, 235)))
  expect meadow.colony.jar.size == 46 * 4
  meadow.run_for(59)
  expect last_minutes(meadow)[poppy_nest] > 0
  meadow.run_for(2)
  expect last_minutes(meadow).map(seeds => seeds > 0) == [true, false, true, true, true]
}

// The nests whose charts get a mark.
fn marked_by(meddling: Meddling, take meadow: Meadow) -> List<Int> {
  meadow.meddle(meddling)
  meadow.run_for(2)
  [0, 1, 2, 3, 4].filter(nest => {
    readings = meadow.intakes[nest].readings()
    readings[readings.size - 3].is_marked
  })
}

test "a nest's chart is marked just when the viewer really changes one of its trails" {
  var meadow = Meadow(1)
  meadow.ladybird = Ladybird()
  meadow.run_for(20)
  expect meadow.intakes.all(intake => not intake.readings().any(reading => reading.is_marked))

  meadow.meddle(:pluck_nearest(dab_on(100, radius: 40)))
  meadow.run_for(1)
  (wheat, grass) = (dab_on(wheat_trail, spot: 20, radius: 40), Brush.dab(vec2(0, 700), 30))
  changes: List<Meddling> = [
    :cover(wheat, :straw),
    :sow(wheat, :mixed),
    :pluck_nearest(wheat),
    :pluck_all(wheat),
    :release(wheat),
    :teach(:under(wheat), :planner),
    :reverse_order(:trail(wheat_trail)),
    :reverse_order(:nest(wheat_nest)),
  ]
  for meddling in changes { expect marked_by(meddling, meadow) == [wheat_nest] }
  expect marked_by(:send_home, meadow) == [poppy_nest]
    and marked_by(:stamp, meadow) == [0, 1, 2, 3, 4]

  harmless: List<Meddling> = [
    :cover(wheat, :bare),
    :sow(wheat, :only(:wheat)),
    :pluck_all(grass),
    :release(grass),
    :teach(:under(wheat), :helper),
    :watch(wheat),
    :compare,
  ]
  for meddling in harmless { expect marked_by(meddling, meadow).is_empty() }
}

test "reversing crews that are waiting at their plants leaves no mark" {
  var meadow = Meadow(1)
  meadow.meddle(:pluck_all(whole_meadow))
  meadow.meddle(:sow(whole_meadow, :only(:sunflower)))
  place = dab_on(0, spot: 20)
  while meadow.colony.trails[0].ants.size < 2 {
    is_weak = meadow.colony.jar.last()?.worker.caste is some(:tiny | :small)
    meadow.meddle(:release(if is_weak { place } else { dab_on(100, spot: 20) }))
  }

  meadow.run_for(20)
  expect meadow.colony.trails[0].ants.all(worker => worker.at == meadow.colony.trails[0].length)
  expect marked_by(:reverse_order(:nest(great_nest)), meadow).is_empty()
}
