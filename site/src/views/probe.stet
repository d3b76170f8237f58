// On the practice cable, this stands in for the listening technician's probe.
import icons { Icon }
import ../bench
import ../rules/wire { Outcome }
import ../rules/wording { code_name, wire_colors }
import ../session
import ./insulation { Ribbon, WirePicture }

const time_per_tap = 500ms

pub view Probe(outcome: Outcome) {
  var is_playing = false
  live is_all_found = bench.advice?.reason == :only_suspected

  // It pauses once every fault has been found, which is when a splicer would turn to the repairs.
  task play {
    run while @is_playing

    loop {
      now = await Window.next_frame()
      was_all_found = @is_all_found
      bench.record(bench.practice_outcome else return, now)

      // The wait starts once the tone is drawn, so that a slow device has time to hear Pause.
      _ = await Window.next_frame()
      await sleep(time_per_tap)
      if @is_all_found and not was_all_found { break }
    }

    @is_playing = false
  }

  <section class="panel probe">
    <header>
      <h2 class="eyebrow"><Icon name={icons.radio}/>"Your probe hears"</h2>
      <button class="small" on.click={@is_playing = not @is_playing}>
        if @is_playing {
          <Icon name={icons.pause}/>"Pause"
        } else {
          <Icon name={icons.play}/>"Tap for me"
        }
      </button>
    </header>
    <div class="heard" aria-live="polite" aria-atomic="true">
      match outcome {
        :silent => <p>"Nothing, on any wire."</p>
        :heard(onto) => {
          binder = session.chart.bundle_of(onto.pair).binder
          <p><Ribbon code={binder}/>"{code_name(binder)} binder"</p>
          <p>
            <WirePicture insulation={session.chart.insulation_of(onto)}/>
            {wire_colors(onto, session.chart)}
          </p>
        }
      }
    </div>
  </section>
}
