// The repair list, as a sheet to work from or to print.
import browser
import icons { Icon }
import widgets/toasts
import ../rules/finding { Finding }
import ../rules/report { Repair, Report, meaning_of_good }
import ../rules/wording { code_name, evidence, pair_list }
import ../session
import ./findings { Certainty }
import ./insulation { Ribbon }
import ./moving { MoveButton }
import ./resplicing { RespliceForm }
import ./write_offs { WriteOffDialog }

action copy_text(text: Text) {
  skip if running

  if await Clipboard.write(text) {
    toasts.show("The repair list is copied.", kind: :success)
  } else {
    toasts.show("This browser wouldn't copy it. Try Download.", kind: :error)
  }
}

pub view Repairs() {
  var writing_off: Finding? = none
  live report = Report.of(session.job, session.findings)

  <article class="panel sheet">
    <header>
      <hgroup><h2>{@report.heading}</h2><p>{@report.summary}</p></hgroup>
      <div class="row screen-only">
        <button on.click={copy_text(@report.text())}><Icon name={icons.copy_icon}/>"Copy"</button>
        <button on.click={Files.download(File([@report.text()], "repair-list.txt"))}>
          <Icon name={icons.download}/>"Download"
        </button>
        <button on.click={Window.print()}><Icon name={icons.printer}/>"Print"</button>
      </div>
    </header>
    <h3 class="eyebrow">"Repairs"</h3>
    <RespliceForm/>
    if @report.repairs.is_empty() { <p class="muted">"No faults have been found."</p> }
    <ol tabindex="-1">
      for i, repair in @report.repairs key i {
        <RepairRow repair={repair} on.write_off={@writing_off = repair.finding}/>
      }
    </ol>
    if not @report.outages.is_empty() {
      <h3 class="eyebrow">"Lines out"</h3>
      <ul class="outages">
        for outage in @report.outages key outage.transfer.pair {
          pair = outage.transfer.pair
          <li>
            <p>{outage.text}</p>
            <MoveButton
              pair={pair}
              subscriber={session.job.subscriber_on(pair)}
              has_spares={not @report.spares.is_empty()}
            />
          </li>
        }
      </ul>
      <button
        class="move-all screen-only"
        disabled={@report.spares.is_empty()}
        on.click={moving.ask_to_move_all()}
      >
        "Move all"
      </button>
    }
    if not @report.moves.is_empty() {
      <h3 class="eyebrow">"Lines moved"</h3>
      <ul class="moves">
        for i, move in @report.moves key i { <li>{move}</li> }
      </ul>
    }
    if not @report.write_offs.is_empty() {
      <h3 class="eyebrow">"Written off"</h3>
      <ul class="write-offs">
        for row in @report.write_offs { <li>{row.text()}</li> }
      </ul>
    }
    <h3 class="eyebrow">"Good spares"</h3>
    <p class="muted">{meaning_of_good}</p>
    <Spares spares={@report.spares}/>
    if not @report.unfinished.is_empty() {
      <h3 class="eyebrow">"Not fully tested"</h3>
      <p class="unfinished">"Don't rely on {pair_list(@report.unfinished)}."</p>
    }
  </article>
  if @writing_off is some(finding) {
    <WriteOffDialog finding={finding} on.close={@writing_off = none}/>
  }
}

view RepairRow(repair: Repair, on.write_off) {
  <li class="repair">
    <div>
      <h4><span>{repair.title}</span><Certainty finding={repair.finding}/></h4>
      <p>{repair.remedy}</p>
      <small>
        {evidence(repair.finding)}
        if not repair.affects.is_empty() { " Affects {repair.affects.join(", ")}." }
      </small>
    </div>
    <div class="row screen-only">
      <button
        aria-label="Mark respliced: {repair.title}"
        on.click={resplicing.ask_if_respliced(repair.finding)}
      >
        <Icon name={icons.wrench}/>"Mark respliced"
      </button>
      <button aria-label="Write off: {repair.title}" on.click={on.write_off()}>"Write off"</button>
    </div>
  </li>
}

view Spares(spares: [Int]) {
  if spares.is_empty() {
    <p class="muted">"None. A spare is listed once both its wires have arrived in place."</p>
  }
  for bundle in session.chart.bundles() {
    pairs = spares.filter(pair => bundle.has_pair(pair))
    if pairs.is_empty() { continue }
    if session.chart.has_binders() {
      <h4>"Bundle {bundle.number}, {code_name(bundle.binder)} binder"</h4>
    }
    <ul class="spares">
      for pair in pairs {
        code = session.chart.marking_of(pair).pair
        <li><b>"{pair} "</b><Ribbon code={code}/>{code_name(code)}</li>
      }
    </ul>
  }
}
