// One conductor of the cable, and what can become of a tone that's sent down it.
import json { Json }

pub type Side = tip | ring
pub Side is Json

pub data Wire is Json { pair: Int, side: Side }

pub type Outcome = heard(Wire) | silent
pub Outcome is Json

pub fn tip_of(pair: Int) -> Wire { Wire { pair, side: :tip } }
pub fn ring_of(pair: Int) -> Wire { Wire { pair, side: :ring } }

pub fn Wire.mate(self) -> Wire {
  if @side == :tip { ring_of(@pair) } else { tip_of(@pair) }
}

// Wires lie in a splicing module in the order 1 tip, 1 ring, 2 tip and so on. Slots count from 0.
pub fn Wire.slot(self) -> Int { (@pair - 1) * 2 + Int(@side) }

pub fn wire_in(slot: Int) -> Wire {
  pair = slot.floor_div(2) + 1
  if slot.floor_mod(2) == 0 { tip_of(pair) } else { ring_of(pair) }
}

// Returns both wires of each pair from `first` to `last`, in slot order.
pub fn wires_of(first: Int, last: Int) -> List<Wire> {
  claim every wire: Wire { result.has(wire) == (first <= wire.pair <= last) }

  var wires = List<Wire>()
  for pair in first..=last {
    wires.push(tip_of(pair))
    wires.push(ring_of(pair))
  }

  wires
}

pub fn Wire.label(self) -> Text { "{@pair} {@side.name}" }

expect wires_of(2, 3).map(wire => wire.slot()) == [2, 3, 4, 5]
expect wires_of(0, 3).all(wire => wire_in(wire.slot()) == wire)
