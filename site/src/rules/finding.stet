// A pattern, weighed against the tones that have really been sent.
import ./chart { Chart }
import ./pattern { Pattern, Prediction }
import ./survey { Survey }
import ./wire { Wire, wires_of }

// Each of the pattern's predictions is in one of the first three lists. For a run, `unsettled` has
// the untested wires of its own pairs and of the pair on each side.
pub type Finding {
  pub readonly pattern: Pattern,
  pub readonly seen: List<Prediction>,
  pub readonly unchecked: List<Prediction>,
  pub readonly contrary: List<Prediction>,
  unsettled: List<Wire>,
}

// A finding only counts real tones as its evidence, and leaves its other wires untested.
pub spec fn Finding.is_true_to(self, survey: Survey) -> Bool {
  (every seen in @seen { survey.outcome(seen.sent) == seen.outcome })
    and (every guess in @unchecked { not survey.is_tested(guess.sent) })
    and every guess in @contrary {
      survey.is_tested(guess.sent) and survey.outcome(guess.sent) != guess.outcome
    }
}

// A run may go further than it's been heard, until the pair on each side of it has been tested.
pub spec fn has_known_ends(pattern: Pattern, chart: Chart, survey: Survey) -> Bool {
  :shifted(run, _) = pattern else return true
  every wire: Wire {
    if chart.has_pair(wire.pair) and run.first.pair - 1 <= wire.pair <= run.last.pair + 1 {
      survey.is_tested(wire)
    }
  }
}

pub fn Finding.of(take pattern: Pattern, chart: Chart, survey: Survey) -> Finding {
  claim result.pattern == pattern and result.is_true_to(survey)
  claim every guess: Prediction {
    pattern.predictions().has(guess)
      == (result.seen.has(guess) or result.unchecked.has(guess) or result.contrary.has(guess))
  }

  claim result.is_confirmed()
    == (pattern.predictions().all(guess => survey.is_tested(guess.sent))
      and has_known_ends(pattern, chart, survey))

  predictions = pattern.predictions()
  Finding {
    pattern,
    seen: predictions.filter(guess => survey.outcome(guess.sent) == guess.outcome),
    unchecked: predictions.filter(guess => not survey.is_tested(guess.sent)),
    contrary: predictions.filter(
      guess => survey.outcome(guess.sent) is some(real) and real != guess.outcome
    ),
    unsettled: unsettled_wires(pattern, chart, survey),
  }
}

fn unsettled_wires(pattern: Pattern, chart: Chart, survey: Survey) -> List<Wire> {
  claim result.is_empty() == has_known_ends(pattern, chart, survey)

  :shifted(run, _) = pattern else return []
  wires_of(run.first.pair - 1, run.last.pair + 1)
    .filter(wire => chart.has_pair(wire.pair) and not survey.is_tested(wire))
}

pub fn Finding.is_confirmed(self) -> Bool { @unchecked.is_empty() and @unsettled.is_empty() }

// Whether this is a run that's suspected only for the untested wires beside it.
pub fn Finding.lacks_only_its_ends(self) -> Bool {
  :shifted(run, _) = @pattern else return false
  not @is_confirmed() and not @unsettled.any(wire => run.has(wire))
}

pub fn Finding.explains(self, wire: Wire) -> Bool { @seen.any(seen => seen.sent == wire) }

// Whether the pair is at either end of a joint that the remedy remakes.
pub spec fn Finding.touches(self, pair: Int) -> Bool {
  any guess in @seen + @unchecked + @contrary { guess.touches(pair) }
}

// Returns the pairs that the remedy names, in order.
pub fn Finding.pairs(self) -> List<Int> {
  claim every pair: Int { result.has(pair) == @touches(pair) }

  var pairs = Set<Int>()
  predictions = @seen + @unchecked + @contrary
  for at, guess in predictions {
    invariant every pair: Int {
      pairs.has(pair) == (any done in predictions[..at] { done.touches(pair) })
    }

    pairs.add(guess.sent.pair)
    if guess.outcome is :heard(arrival) { pairs.add(arrival.pair) }
  }

  pairs.keys().sorted()
}
