// Uses the tools in generated orders, beside a slow model of which ants each should move.
import shading { Vec2, vec2 }
import ../rules/ant { Ant, Habit }
import ./brush { Brush }
import ./crop { Crop }
import ./ladybird { Ladybird }
import ./meadow { Meadow }
import ./pose { Pose }
import ./samples { crews, paths }

// Each ant as its size, its margin and its habit.
fn names_of(ants: [Ant]) -> List<(Int, Int, Int)> {
  ants.map(worker => (Int(worker.caste), Int(worker.margin), Int(worker.habit))).sorted()
}

// Each trail's ants, along with those in the jar that came from it.
fn households(meadow: Meadow) -> List<List<(Int, Int, Int)>> {
  var members = meadow.colony.trails.map(trail => copy trail.ants)
  for captive in meadow.colony.jar { members[captive.home].push(captive.worker) }
  members.map(ants => names_of(ants))
}

// An ant is two reaches long, and has round ends that are 0.28 of a reach in radius.
fn distance_to_body(pose: Pose, at: Vec2) -> F32 {
  offset = (at - pose.at) / pose.reach
  beyond = max(offset.dot(pose.forward).abs() - 0.72, 0)
  (vec2(beyond, offset.cross(pose.forward)).length() - 0.28) * pose.reach
}

fn spared_by(brush: Brush, meadow: Meadow) -> List<List<Ant>> {
  List.filled_by(meadow.paths.size, on => {
    var spared = List<Ant>()
    for index, worker in meadow.colony.trails[on].ants {
      pose = Pose.of(meadow.colony.trails[on], meadow.paths[on], index)
      if distance_to_body(pose, brush.to) > brush.radius { spared.push(worker) }
    }

    spared
  })
}

// These all happen along a few neighboring trails, so that they meet the same ants.
type Lane = Int where 0 <= it < 3

type Act =
  | wait(u8)
  | pluck(Lane, u8)
  | release(Lane, u8)
  | sow(Lane, Crop)
  | teach(Lane, Habit)
  | reverse_order(Lane)
  | send_home
  | stamp

type Acts = List<Act> where it.size <= 12

// `out` runs from 20 mm to 250 mm from the nest.
fn dab_along(lane: Lane, out: u8, radius: F32) -> Brush {
  Brush.dab(paths[lane].spot_at(20_000 + Int(out) * 900).at, radius)
}

test "in any order, the tools move just the ants that they should" (acts: Acts) {
  set_time_limit(2m)
  var meadow = Meadow(1)
  meadow.ladybird = Ladybird()
  for act in acts {
    (jar, crews_before) = (copy meadow.colony.jar, crews(meadow))
    var expected = households(meadow)
    match act {
      :wait(ticks) => for _ in 0..Int(ticks) { meadow.step() }
      :sow(lane, crop) => meadow.meddle(:sow(dab_along(lane, 200, 5), crop))
      :pluck(lane, out) => {
        brush = dab_along(lane, out, 70)
        spared = spared_by(brush, meadow)
        meadow.meddle(:pluck_all(brush))
        expect meadow.colony.trails.map(trail => copy trail.ants) == spared
      }
      :release(lane, out) => {
        meadow.meddle(:release(dab_along(lane, out, 4)))
        expect meadow.colony.jar == jar[..max(jar.size - 1, 0)]
        if jar.last() is some(captive) {
          [name] = names_of([captive.worker]) else panic("one ant")
          _ = expected[captive.home].remove(expected[captive.home].find(name) else panic("lost"))
          expected[lane] = (expected[lane] + [name]).sorted()
        }
      }
      :teach(lane, habit) => {
        var trails = copy meadow.colony.trails
        meadow.meddle(:teach(:under(dab_along(lane, 200, 5)), habit))
        trails[lane].teach(habit)
        expect meadow.colony.trails == trails and meadow.colony.jar == jar
        expected = households(meadow)
      }
      :reverse_order(lane) => {
        var trails = copy meadow.colony.trails
        meadow.meddle(:reverse_order(:trail(lane)))
        trails[lane].reverse_order()
        expect meadow.colony.trails == trails and meadow.colony.jar == jar
      }
      :send_home => {
        meadow.meddle(:send_home)
        expect meadow.colony.jar.is_empty()
        for captive in jar {
          expect meadow.colony.trails[captive.home].ants.any(worker => worker.at == 0)
        }
      }
      :stamp => {
        meadow.meddle(:stamp)
        expect meadow.colony.jar == jar and crews(meadow) == crews_before
        expect meadow.colony.ledger().carried == 0
      }
    }

    expect households(meadow) == expected
  }
}

// A giant on trail 80 is a hundredth of a millimeter outside this brush.
test "a brush spares an ant on a bend that's only just beyond it" {
  var meadow = Meadow(1)
  brush = dab_along(0, 178, 70)
  spared = spared_by(brush, meadow)
  meadow.meddle(:pluck_all(brush))
  expect meadow.colony.trails.map(trail => copy trail.ants) == spared
}
