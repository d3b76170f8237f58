// Cables with overlapping faults, for tests on generated inputs.
import ./job { Job }
import ./shorthand { job_of }
import ./wire { ring_of, wire_in }

// Some wires in a row, which all arrive the same distance from home. Past either end, they're
// silent.
pub data Drift { first: u8, length: u8, distance: i8 }
  where first < 60 and length < 20 and -3 <= distance <= 3

// Generated drifts seldom add up to a misjoined bundle, so they're laid over one of these.
pub table Start        | pair_count: Int | taps: Str {
  untested             | 30              | ""
  sound                | 30              | "1-30"
  long_run             | 30              | "1-3 4-27>5-28 28>4 29-30"
  short_bundle_swapped | 30              | "1-5>26-30 26-30>1-5"
  bundles_swapped      | 50              | "1-25>26-50 26-50>1-25"
  bundles_in_a_circle  | 55              | "1-25>26-50 26-30>51-55 51-55>1-5"
}

pub fn tangled_job(start: Start, drifts: [Drift]) -> Job {
  var job = job_of(start.pair_count, start.taps)
  last_slot = ring_of(start.pair_count).slot()
  for drift in drifts {
    // The longest distance stands for a whole bundle.
    distance = if drift.distance.abs() == 3 {
      Int(drift.distance) / 3 * 50
    } else {
      Int(drift.distance)
    }

    for slot in Int(drift.first)..=min(Int(drift.first) + drift.length, last_slot) {
      onto = wire_in(slot + distance)
      expect job.record(
        :tone(wire_in(slot), if job.chart.has_pair(onto.pair) { :heard(onto) } else { :silent })
      )
    }
  }

  job
}

// Returns some of the job's pairs. Each range is where it starts, and how far it goes on.
pub fn pairs_in(ranges: [(u8, u8)], job: Job) -> List<Int> {
  count = job.chart.pair_count
  List
    .filled_by(count, i => i + 1)
    .filter(pair => ranges.any(((start, more)) => 0 <= pair - 1 - Int(start) % count <= more % 6))
}
