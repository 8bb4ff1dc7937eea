// How many seeds a nest has been receiving, second by second, and when the viewer meddled with it.

const counted_seconds = 60
const charted_seconds = 5 * 60

// The nest had received `total` seeds by this second's start. It `is_marked` if the viewer changed
// one of its trails during it.
data Second { total: Int, is_marked: Bool = false }

// `seeds` came in the minute up to this second.
pub data Reading { seeds: Int, is_marked: Bool }

// The latest second is last.
pub type Intake { seconds: List<Second> = [Second { total: 0 }] }
  claim 1 <= @seconds.size <= counted_seconds + charted_seconds + 1

pub fn Intake.new() -> Intake { Intake {} }

pub fn Intake.start_second(edit self, total: Int) {
  if @seconds.size > counted_seconds + charted_seconds { _ = @seconds.remove(0) }
  @seconds.push(Second { total })
}

pub fn Intake.mark(edit self) { @seconds[@seconds.size - 1].is_marked = true }

pub fn Intake.last_minute(self) -> Int { @reading_at(@seconds.size - 1).seeds }

// There's one for each second of the last five minutes, or of as much as has passed.
pub fn Intake.readings(self) -> List<Reading> {
  first = max(@seconds.size - 1 - charted_seconds, 0)
  List.filled_by(@seconds.size - first, later => @reading_at(first + later))
}

fn Intake.reading_at(self, index: Int) -> Reading {
  (now, minute_ago) = (@seconds[index], @seconds[max(index - counted_seconds, 0)])
  Reading { seeds: now.total - minute_ago.total, is_marked: now.is_marked }
}
