// A table of kept designs, which shows what each extra hour costs in exchanger size.
import fields { Fields }
import icons { Icon }
import storage
import extra/data_table { column }
import widgets/toasts
import ./design { Design, Tenths }
import ./heat { duty, shown_flow, shown_hours }
import ./pinch { pinch }
import ./presses { Button }
import ./shortlist { Shortlist }
import ./sizing { conductance }
import ./summary { Summary }
import ./verdict { is_accepted }
import ./wording
import ./workbench

live kept = storage.slot("shortlist", Shortlist())

data Row {
  number: Int,
  summary: Text,
  pinch: Tenths,
  heat: Tenths,
  flow: Tenths,
  hours: Tenths,
  size: F64,
  design: Design,
}

Row is Fields

fn row_for(number: Int, design: Design) -> Row {
  Row {
    number,
    summary: "{number}. {wording.ends(design)}",
    pinch: pinch(design),
    heat: duty(design).rounded(),
    flow: shown_flow(design),
    hours: shown_hours(design),
    size: conductance(design) else panic("an accepted design's curves never touch"),
    design,
  }
}

const columns = [
  column("summary", "Design", width: 360),
  column("pinch", "Pinch (K)", numeric: true),
  column("heat", "Heat (MW)", numeric: true),
  column("flow", "Salt flow (kg/s)", numeric: true),
  column("hours", "Tank lasts (h)", numeric: true),
  column("size", "Size, UA (MW/K)", numeric: true),
  data_table.actions_column("Actions", width: 130),
]

fn keep(design: Design) { @kept.change(it => it.add(design)) }

action discard(design: Design) {
  overlap if running

  @kept.change(it => it.remove(design))
  if await toasts.show_with_button("Design removed.", "Put it back") { keep(design) }
}

pub view Comparison(design: Design) {
  live rows = List.filled_by(@kept.value.designs.size, i => row_for(i + 1, @kept.value.designs[i]))
  live table = data_table.table(@rows, row => "{row.number}", columns, is_paged: false)

  // The button's text is changed in place, since a tap is lost if its entry replaces what was
  // touched.
  live keep_label: Str = if not is_accepted(design) {
    "A rejected design can't be kept"
  } else if @kept.value.designs.has(design) {
    "This design is kept"
  } else {
    "Keep this design"
  }

  <section class="chapter">
    <header>
      <hgroup>
        <h2>"Compare designs"</h2>
        <p>"A narrower pinch saves salt, but it takes larger exchangers."</p>
      </hgroup>
      <Button is_disabled={not @kept.value.can_add(design)} on.click={keep(workbench.design)}>
        {@keep_label}
      </Button>
    </header>
    <div class="panel" tabindex="-1">
      if @rows.is_empty() {
        <p class="muted">
          "Keep this design, and then one with less flow, to see what the extra hours cost."
        </p>
      } else {
        <data_table.Table table={@table} label="Kept designs">
          view cell(row, field) {
            match field {
              "summary" => <Summary
                title={row.summary}
                design={row.design}
                listed={@kept.value.designs}
              />
              "size" => "{row.size.to_fixed(2)}"
              "pinch" | "heat" | "flow" | "hours" => "{@table.cell_text(row, field)}"
              else => <Actions row={row}/>
            }
          }
        </data_table.Table>
      }
    </div>
  </section>
}

view Actions(row: Row) {
  <Button
    class="small"
    aria-label="Open design {row.number}"
    is_disabled={row.design == workbench.design}
    on.click={
      workbench.open(row.design)
      Window.scroll_into_view("handles")
    }
  >
    "Open"
  </Button>

  // The second click of a double click would land on the row that has moved up.
  <button
    class="ghost icon small"
    aria-label="Remove design {row.number}"
    on.click={if event.click_count < 2 { discard(row.design) }}
  >
    <Icon name={icons.x}/>
  </button>
}
