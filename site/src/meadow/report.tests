import shading { vec2 }
import ../rules/pace { ticks_per_second }
import ./brush { Brush }
import ./crop { Crop }
import ./ladybird { Ladybird }
import ./samples { great_nest, lone_trail, poppy_nest, sunflower_nest }

// The page makes five reports a second. This fails by running out of steps.
test "ten seconds of reports take little work, even with every ant on the watched trail" {
  meadow = lone_trail(1010)
  for _ in 0..50 {
    expect Report.of(meadow).card is some(:trail(card)) and card.number == 1
  }
}

// This also fails by running out of steps.
test "reversing takes little work, even with every ant on one trail" {
  var meadow = lone_trail(1010)
  for _ in 0..50 { meadow.meddle(:reverse_order(:nest(great_nest))) }
  expect Report.of(meadow).card is some(:trail(card)) and card.crew_size == 1010
}

test "a crew's ants are grouped by size, habit and margin" {
  var loner = Ant(:giant, 0)
  loner.learn(:loner)
  expect groups_of([Ant(:giant, 0), Ant(:tiny, 0, 5), loner, Ant(:giant, 9), Ant(:tiny, 0)]) == [
    Group { caste: :tiny, habit: :helper, margin: 0, count: 1 },
    Group { caste: :tiny, habit: :helper, margin: 5, count: 1 },
    Group { caste: :giant, habit: :loner, margin: 0, count: 1 },
    Group { caste: :giant, habit: :helper, margin: 0, count: 2 },
  ]
}

test "two lessons and a reversal lead to the same figures each time" {
  var meadow = Meadow(1)
  meadow.run_for(60)
  meadow.meddle(:teach(:of(:nest(poppy_nest)), :loner))
  meadow.meddle(:teach(:of(:nest(sunflower_nest)), :planner))
  meadow.meddle(:reverse_order(:nest(great_nest)))
  expect Report.of(meadow).settled == 37

  meadow.run_for(120)
  Report { ledger, settled, last_minute, .. } = Report.of(meadow)
  expect ledger == Ledger { harvested: 13_711, carried: 648, on_ground: 0, delivered: 13_063 }
  expect settled == 168 and last_minute == [1274, 1026, 633, 895, 767]
}

// These reach beyond the meadow, and run from the finest brush to one that covers two nests.
data Stroke { from: (i8, i8), to: (i8, i8), width: u8 }

fn Stroke.brush(self) -> Brush {
  (from, to) = (vec2(F32(@from.0), F32(@from.1)), vec2(F32(@to.0), F32(@to.1)))
  Brush { from: from * 10, to: to * 10, radius: 0.5 + F32(@width) * 2 }
}

type Use =
  | cover(Ground)
  | sow(Crop)
  | pluck_nearest
  | pluck_all
  | release
  | teach(Habit)
  | reverse_order
  | send_home
  | stamp
  | watch
  | watch_nest
  | compare

type Session = List<(Use, Stroke)> where it.size <= 10

test "whatever the tools do and wherever, the figures add up and nothing panics" (
  session: Session,
) {
  set_time_limit(2m)
  var meadow = Meadow(1)
  meadow.ladybird = Ladybird()
  for (use, stroke) in session {
    meadow.meddle(match use {
      :cover(ground) => :cover(stroke.brush(), ground)
      :sow(crop) => :sow(stroke.brush(), crop)
      :pluck_nearest => :pluck_nearest(stroke.brush())
      :pluck_all => :pluck_all(stroke.brush())
      :release => :release(stroke.brush())
      :teach(habit) => :teach(:under(stroke.brush()), habit)
      :reverse_order => :reverse_order(meadow.watched else :nest(Int(stroke.width) % 5))
      :send_home => :send_home
      :stamp => :stamp
      :watch => :watch(stroke.brush())
      :watch_nest => :watch_nest(Int(stroke.width) % 5)
      :compare => :compare
    })

    meadow.go_on_comparing()
    for _ in 0..ticks_per_second { meadow.step() }
    Report { ledger, ants_in_jar, .. } = Report.of(meadow)
    expect ledger.harvested == ledger.carried + ledger.on_ground + ledger.delivered
    expect ants_in_jar + meadow.colony.trails.sum(trail => trail.ants.size) == 1010
  }
}
