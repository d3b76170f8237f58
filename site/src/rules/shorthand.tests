// Short ways to write wires, tap logs and jobs in tests, and to get their findings.
import ./chart { Chart }
import ./color { standard_rings, standard_tips }
import ./diagnosis { diagnose }
import ./finding { Finding }
import ./job { Job }
import ./survey { Entry, Survey }
import ./wire { Wire, ring_of, tip_of, wires_of }

fn number(text: Str) -> Int { text.to_int() else panic("not a pair number") }

// "3t" and "3r" are one wire, "3" is both of a pair's, and "3-5" is those of three pairs.
pub fn wires(text: Str) -> List<Wire> {
  if text.strip_suffix("t") is some(pair) { return [tip_of(number(pair))] }
  if text.strip_suffix("r") is some(pair) { return [ring_of(number(pair))] }
  (first, last) = text.cut('-')
  wires_of(number(first), number(last else first))
}

// Each word is a set of wires, which arrive in place. With ">" they arrive on the wires after it,
// as in "3-4>4-5", or are silent, as in "7t>x".
pub fn log_of(text: Str) -> List<Entry> {
  var log = List<Entry>()
  for word in text.words() {
    (from, to) = word.cut('>')
    for i, sent in wires(from) {
      log.push(:tone(sent, if to == "x" { :silent } else { :heard(wires(to else from)[i]) }))
    }
  }

  log
}

// Returns a job on a standard cable, with the log that `log_of` reads.
pub fn job_of(pair_count: Int, taps: Str) -> Job {
  var job = Job(Chart.standard(pair_count))
  for entry in log_of(taps) {
    if not job.record(entry) { panic("a tap is outside the cable") }
  }

  job
}

// Returns such a job, with some pairs then written off as "Open".
pub fn job_without(pair_count: Int, taps: Str, written_off: [Int]) -> Job {
  var job = job_of(pair_count, taps)
  job.write_off(written_off, "Open") catch _ { panic("those pairs can't be written off") }
  job
}

pub fn findings_of(job: Job) -> List<Finding> { diagnose(job.chart, Survey.of(job.log)) }

// The standard chart, with its first two ring colors exchanged.
pub fn orange_first(pair_count: Int) -> Chart {
  var rings = standard_rings
  rings.swap(0, 1)
  Chart(standard_tips, rings, pair_count)
}
