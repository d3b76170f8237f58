// Draws the wires of a bundle and the joints between them. Across the drawing, a position is a
// percentage of its width, and down it each wire has `pitch` units.
import ../bench
import ../rules/chart { Bundle }
import ../rules/joint { Joint, joints }
import ../rules/wire { Wire, wires_of }
import ../session

const pitch = 10

// A pair's two wires are drawn closer to each other than to their neighbors.
fn level(wire: Wire, bundle: Bundle) -> Int {
  (wire.pair - bundle.first) * 2 * pitch + if wire.side == :tip { pitch - 4 } else { pitch + 4 }
}

fn height(bundle: Bundle) -> Int { bundle.size() * 2 * pitch }

pub view Strands(bundle: Bundle) {
  live drawn = joints(bundle, session.chart, session.survey, session.findings)

  <div class="strands">
    <svg
      viewBox="0 0 100 {height(bundle)}"
      preserveAspectRatio="none"
      role="img"
      aria-label="The joints of this bundle"
    >
      for wire in wires_of(bundle.first, bundle.last) key wire {
        y = level(wire, bundle)
        if not session.survey.is_tested(wire) and not session.survey.is_reached(wire) {
          <path class="guide" d="M 18 {y} H 82"/>
        }
        if bench.toned == wire { <path class="tone" d="M 0 {y} H 40"/> }
        <Strand
          wire={wire}
          from={(0, y)}
          to={(18, y)}
          class.dim={not session.survey.is_tested(wire) and bench.toned != wire}
        />
        <Strand
          wire={wire}
          from={(100, y)}
          to={(82, y)}
          class.dim={not session.survey.is_reached(wire)}
        />
      }
      for joint in @drawn { <JointLine joint={joint} bundle={bundle}/> }
    </svg>
    for joint in @drawn { <JointTag joint={joint} bundle={bundle}/> }
  </div>
}

// A joint whose other end is silent, or is in another bundle, stops short at a tag.
view JointLine(joint: Joint, bundle: Bundle) {
  start = level(joint.sent, bundle)
  (from, to) = match joint.outcome {
    :heard(onto) if not bundle.has_pair(joint.sent.pair) =>
      ((74, level(onto, bundle)), (82, level(onto, bundle)))
    :heard(onto) if bundle.has_pair(onto.pair) => ((18, start), (82, level(onto, bundle)))
    else => ((18, start), (26, start))
  }

  <Strand
    wire={joint.sent}
    from={from}
    to={to}
    class="joint"
    class.suspected={not joint.is_tested}
    class.straight={joint.outcome == :heard(joint.sent)}
  />
}

view JointTag(joint: Joint, bundle: Bundle) {
  (beside, text) = match joint.outcome {
    :silent => (joint.sent, "✕ silent")
    :heard(onto) if not bundle.has_pair(onto.pair) => (joint.sent, "→{short(onto)}")
    :heard(onto) if not bundle.has_pair(joint.sent.pair) => (onto, "{short(joint.sent)}→")
    else => return
  }

  <span
    class="tag {beside.side.name}"
    class.incoming={beside != joint.sent}
    class.suspected={not joint.is_tested}
    style.top="{F64(level(beside, bundle)) * 100.0 / F64(height(bundle))}%"
    aria-hidden="true"
  >
    {text}
  </span>
}

fn short(wire: Wire) -> Text {
  if wire.side == :tip { "{wire.pair}T" } else { "{wire.pair}R" }
}

view Strand(wire: Wire, from: (Int, Int), to: (Int, Int), ...g) {
  insulation = session.chart.insulation_of(wire)
  (body, stripe) = (insulation.body.shade, insulation.stripe.shade)
  <g ...>
    <Curve class="edge" from={from} to={to}/>
    <Curve class="body" from={from} to={to} stroke="rgb({body.red}, {body.green}, {body.blue})"/>
    <Curve
      class="stripe"
      from={from}
      to={to}
      stroke="rgb({stripe.red}, {stripe.green}, {stripe.blue})"
    />
  </g>
}

view Curve(from: (Int, Int), to: (Int, Int), ...path) {
  middle = (from.0 + to.0) / 2
  <path d="M {from.0} {from.1} C {middle} {from.1} {middle} {to.1} {to.0} {to.1}" .../>
}
