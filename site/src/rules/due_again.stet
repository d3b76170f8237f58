// A wire is due again if its tone arrived on a pair that's since been respliced. That tone still
// counts, since nobody said that the wire's own pair was mended, but only a new one shows whether
// the fault is still there.
import ./chart { Chart }
import ./survey { Entry, Survey }
import ./wire { Wire, wires_of }

// The pair has been respliced since the last tone on the wire.
spec fn is_respliced_since(log: [Entry], pair: Int, wire: Wire) -> Bool {
  latest = log.last() else return false
  match latest {
    :tone(sent, _) if sent == wire => false
    :respliced(pairs) if pairs.has(pair) => true
    else => is_respliced_since(log[..log.size - 1], pair, wire)
  }
}

// Nobody needs to know about a fault between two pairs that are both written off.
pub spec fn is_due_again(wire: Wire, log: [Entry], survey: Survey) -> Bool {
  survey.outcome(wire) is some(:heard(onto))
    and is_respliced_since(log, onto.pair, wire)
    and not (survey.is_written_off(wire.pair) and survey.is_written_off(onto.pair))
}

// Returns the wires that have to be toned again, in slot order.
pub fn due_again(chart: Chart, log: [Entry], survey: Survey) -> List<Wire> {
  claim every wire: Wire {
    result.has(wire) == (chart.has_pair(wire.pair) and is_due_again(wire, log, survey))
  }

  var toned_at = Map<Wire, Int>(), respliced_at = Map<Int, Int>()
  for at, entry in log {
    invariant (every _, place in toned_at { place < at })
      and every _, place in respliced_at { place < at }
    invariant every pair: Int {
      every wire: Wire {
        is_later(respliced_at.get(pair), toned_at.get(wire))
          == is_respliced_since(log[..at], pair, wire)
      }
    }

    match entry {
      :tone(sent, _) => toned_at[sent] = at
      :respliced(pairs) => {
        spec before = respliced_at
        for done, pair in pairs {
          invariant every other: Int {
            respliced_at.get(other)
              == if pairs[..done].has(other) { some(at) } else { before.get(other) }
          }

          respliced_at[pair] = at
        }
      }
      :written_off(_, _) | :restored(_) => {}
    }
  }

  wires_of(1, chart.pair_count).filter(
    wire => survey.arrival(wire) is some(onto)
      and is_later(respliced_at.get(onto.pair), toned_at.get(wire))
      and not (survey.is_written_off(wire.pair) and survey.is_written_off(onto.pair))
  )
}

// Compares two places in the log. What never happened has none.
fn is_later(one: Int?, other: Int?) -> Bool {
  one is some(late) and not (other is some(early) and early >= late)
}
