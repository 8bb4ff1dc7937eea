// The order in which a crew stands along its trail, and the places that turn it around.
import ./ant { Ant }

// Of two ants in one place, the larger counts as nearer to the nest.
pub spec fn is_nearer(one: Ant, other: Ant) -> Bool {
  one.at < other.at or (one.at == other.at and one.caste.reach > other.caste.reach)
}

// `places` has one for each ant. They're the crew's own, and whoever was nearer than another is now
// at least as far.
pub spec fn is_opposite_order(crew: [Ant], places: [Int]) -> Bool {
  places.size == crew.size
    and is_permutation(places, crew.map(worker => worker.at))
    and (every first, one in crew {
      every second, other in crew {
        if is_nearer(one, other) { places[first] >= places[second] }
      }
    })
}

// Where each ant stands once the first has swapped with the last, the second with the second last,
// and so on.
pub fn reversed_places(crew: [Ant]) -> List<Int> {
  claim is_opposite_order(crew, result)

  ranked = ranking(crew)
  var places = crew.map(worker => worker.at)
  for swapped in 0..crew.size / 2 {
    invariant every rank, index in ranked {
      spec has_swapped = rank < swapped or rank >= crew.size - swapped
      places[index] == crew[if has_swapped { ranked[crew.size - 1 - rank] } else { index }].at
    }

    places.swap(ranked[swapped], ranked[crew.size - 1 - swapped])
  }

  prove every rank, index in ranked { places[index] == crew[ranked[crew.size - 1 - rank]].at }
  places
}

// The ants' indexes, from the nest outward.
fn ranking(crew: [Ant]) -> List<Int> {
  claim result.size == crew.size and (every index in result { 0 <= index < crew.size })
  claim every index in 0..crew.size { result.has(index) }
  claim every later, index in result {
    every earlier in 0..later {
      result[earlier] != index and not is_nearer(crew[index], crew[result[earlier]])
    }
  }

  List
    .filled_by(crew.size, index => index)
    .sorted_by(index => (crew[index].at, -crew[index].caste.reach))
}
