// Judges whether a trail's relay has settled, from where its handovers happen.
import ../rules/ant { Ant }
import ../rules/pace { ticks_per_second }

// A handover is steady if it's within this many micrometers of the same ant's last one.
const steady_within = 4000
const given_up_ticks = 30 * ticks_per_second

pub type Verdict = settled | shifting | absent | loners

// It takes two ants that aren't Loners to pass a seed, so there's no need to wait and see.
pub fn is_stopped_by_loners(crew: [Ant]) -> Bool {
  loners = crew.count(worker => worker.habit == :loner)
  loners > 0 and crew.size - loners < 2
}

// `last_places` has the place where each ant of the crew last took a seed, or is empty if none has
// since the trail changed. The meadow calls `start_afresh` at each change, so it's never another
// crew's.
pub type Relay { last_places: List<Int?> = [], steady_in_a_row: Size = 0, last_tick: Int? = none }

pub fn Relay.new() -> Relay { Relay {} }

// It holds nothing that a past handover could add to "settled".
pub spec fn Relay.is_fresh(self) -> Bool { @last_places.is_empty() and @steady_in_a_row == 0 }

pub fn Relay.note(edit self, taker: Size, crew_size: Size, place: Int, tick: Int) {
  if @last_places.is_empty() { @last_places = List.filled(crew_size, none) }
  is_steady = @last_places[taker] is some(last) and (place - last).abs() <= steady_within
  @steady_in_a_row = if is_steady { @steady_in_a_row + 1 } else { 0 }
  @last_places[taker] = place
  @last_tick = tick
}

// Where the handovers were before a trail changed says nothing about where they'll be now. But
// `last_tick` stays, so that a relay that was working is called "Not settled", and not "No relay".
pub fn Relay.start_afresh(edit self) { (@last_places, @steady_in_a_row) = ([], 0) }

// It takes about two rounds of steady handovers, on the trail as it is now, to count as settled.
pub fn Relay.verdict(self, crew_size: Size, tick: Int) -> Verdict {
  last_tick = @last_tick else return :absent
  if crew_size < 2 or tick - last_tick > given_up_ticks { return :absent }
  if @steady_in_a_row >= 2 * (crew_size - 1) { :settled } else { :shifting }
}
