// A made-up cable with hidden faults, for trying the page without a second technician.
import json { Json }
import random
import ./chart { Chart }
import ./job { Job }
import ./pattern { Pattern }
import ./run { Run }
import ./survey { Entry }
import ./wire { Outcome, Wire, ring_of, tip_of }

fn cable() -> Chart { Chart.standard(100) }

const subscribers: List<Text> = [
  "Halvorsen dairy", "Grain elevator", "Okafor farm", "Fire hall", "Prairie school", "Pump station",
]

// The seed decides where the faults are.
pub data Practice is Json { seed: u32, job: Job }

// Returns one fault of each of the main kinds. No two of them touch the same pair.
pub fn hidden_faults(seed: u32) -> List<Pattern> {
  var rng = random.new(seed)
  split = 8 + rng.below(4)
  swap = 20 + rng.below(3)
  start = 28 + rng.below(5)
  run = Run {
    first: tip_of(start),
    last: ring_of(start + 6 + rng.below(7)),
    shift: if rng.below(2) == 0 { :pair_up } else { :pair_down },
  }

  [
    :reversed(2 + rng.below(4)),
    :split(ring_of(split), ring_of(split + 1), []),
    :open(ring_of(14 + rng.below(4))),
    :swapped(swap, swap + 2),
    :shifted(run, if rng.below(2) == 0 { :wrapped } else { :silent }),
    :bundles_swapped(cable().bundle_of(51), cable().bundle_of(76)),
  ]
}

// Each fault has put someone out of service.
pub fn new_job(seed: u32) -> Job {
  var job = Job(cable())
  job.name = "County Road 12"
  for i, fault in hidden_faults(seed) {
    _ = job.add_line(fault.predictions()[0].sent.pair, subscribers[i])
  }

  job
}

// Resplicing any pair of a fault mends all of it, as opening the real splice would show the rest.
pub fn probe(seed: u32, log: [Entry], sent: Wire) -> Outcome {
  respliced = Set.of(log.flat_map(entry => if entry is :respliced(pairs) { pairs } else { [] }))
  for fault in hidden_faults(seed) {
    wiring = fault.predictions()
    if wiring.any(joint => respliced.has(joint.sent.pair)) { continue }
    if wiring.first_where(joint => joint.sent == sent) is some(joint) { return joint.outcome }
  }

  :heard(sent)
}
