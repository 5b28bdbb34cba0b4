// The final list, with a recount for each judge.
import browser
import icons { Icon }
import extra/data_table
import ../rules/outcomes { Outcome }
import ../session
import ./report { Line, outcome_text, report, spreadsheet }
import ./words { awards_left_text, list_text, spending_text }

pub view FinalList() {
  live lines = report(session.panel, session.results)
  live winners = @lines.filter(line => line.outcome == :wins)
  live tied = @lines.filter(line => line.outcome == :tied)

  <div class="stack" class.with-amounts={session.has_budget}>
    <header class="intro">
      <hgroup>
        <h2>{headline(@winners)}</h2>
        <p>
          "Each judge's column is a recount without their ballot. "
          if session.has_budget {
            "It shares out the budget afresh, with the chair's offers. A move by the chair that decided any result is always made again. One that only reordered is left out where it would change a result."
          } else {
            "A move by the chair that decided its card's result is always made again. One that only reordered is left out where it would change that result."
          }
        </p>
        if spending_text(session.results) is some(spending) { <p class="spending">{spending}</p> }
      </hgroup>
      <button
        on.click={Files.download(
          File([spreadsheet(@lines, has_budget: session.has_budget)], "final-list.csv")
        )}
      >
        <Icon name={icons.download}/>"Download CSV"
      </button>
      <button on.click={Window.print()}><Icon name={icons.printer}/>"Print"</button>
    </header>
    if not @tied.is_empty() {
      <p class="alert warning">
        "{list_text(@tied.map(line => line.title))} are level, with {awards_left_text(session.results)}. The chair can settle it with a move."
      </p>
    }
    <Lines title="Winners" lines={@winners}/>
    <Lines title="Still to settle" lines={@tied}/>
    <Lines title="No award" lines={@lines.filter(line => line.outcome == :loses)}/>
    <Lines title="Unranked" lines={@lines.filter(line => line.outcome is none)}/>
  </div>
}

fn headline(winners: [Line]) -> Text {
  if winners.is_empty() { return "There are no winners yet" }
  fragile = winners.count(line => line.is_fragile)
  if fragile == 0 { return "No winner depends on a single judge" }
  verb = if fragile == 1 { "depends" } else { "depend" }
  "{fragile} of {winners.size.with_noun("winner", "winners")} {verb} on a single judge"
}

// final_list.css relies on the order of these. A judge's column is named by its position among the
// recounts.
fn columns_for(judges: [Text], has_budget: Bool) -> List<data_table.Column> {
  (title_width, finding_width) = if has_budget { (300, 230) } else { (340, 280) }
  var columns: List<data_table.Column> = [
    data_table.column("title", "Proposal", sortable: false, width: title_width, cell_class: "wrap"),
  ]
  if has_budget {
    columns.push(data_table.column("asked", "Asked", sortable: false, width: 112))
    columns.push(data_table.column("awarded", "Awarded", sortable: false, width: 112))
  }

  columns.push(
    data_table.column(
      "finding",
      "Finding",
      sortable: false,
      width: finding_width,
      cell_class: "wrap",
    )
  )
  for at, name in judges {
    // The widths are fixed so that the tables line up, and they leave room for the name.
    width = (24 + 8 * name.char_count()).clamp(76, 240)
    columns.push(
      data_table.column("{at}", name, width: width, cell_class: "wide-only", has_data: false)
    )
  }

  columns
}

view Lines(title: Str, lines: List<Line>) {
  live columns =
    columns_for(session.panel.counted_ballots().map(((name, _)) => name), session.has_budget)
  live table = data_table.table(lines, line => "{line.id}", @columns, is_paged: false)

  if not lines.is_empty() {
    <section class="box" aria-label={title}>
      <h3>{title}</h3>
      <data_table.Table table={@table} label={title}>
        view cell(line, field) { <Cell line={line} field={field}/> }
      </data_table.Table>
    </section>
  }
}

view Cell(line: Line, field: Str) {
  if field.to_int() is some(judge) {
    if line.recounts.get(judge) is some(outcome) {
      <Recount outcome={outcome} differs={line.outcome != outcome}/>
    }
  } else if field == "finding" {
    <span class="finding" class.fragile={line.is_fragile}>{line.finding}</span>
  } else if field == "asked" {
    if line.asked is some(asked) { <span class="asked">{asked.with_commas()}</span> }
  } else if field == "awarded" {
    <span class="awarded" class.muted={line.awarded == 0}>{line.awarded.with_commas()}</span>
  } else {
    note = line.chairs_note.text(amount => amount.with_commas())
    <div class="entry">
      <b>{line.place}</b>
      <div>
        <strong>{line.title}</strong> " " <small class="muted">{line.detail}</small>
        if line.passed_over is some(text) { <p class="passed-over">{text}</p> }
        if not note.is_empty() { <p class="chairs-note">{note}</p> }
      </div>
    </div>
  }
}

view Recount(outcome: Outcome, differs: Bool) {
  <span
    class="recount recount-{outcome.name}"
    class.differs={differs}
    role="img"
    aria-label={outcome_text(outcome)}
  >
    match outcome {
      :wins => if differs { "In" } else { "✓" }
      :tied => "Tie"
      :loses => if differs { "Out" } else { "·" }
    }
  </span>
}
