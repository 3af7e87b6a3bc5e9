import browser
import icons { Icon }
import extra/code_view
import extra/data_table { DataTable, column }
import widgets/dialog
import widgets/tabs
import ../rules/stylesheet { to_css }
import ../rules/ranges { RangeRow, range_rows, to_csv, to_json }
import ../state/editor
import ../state/survey

table Format | label: Str | hint: Str {
  csv        | "Table"    | "Each pin and effect, in pixels scrolled from the top of the page."
  json       | "JSON"     | "The same ranges for a script, with each effect's keyframes in percent."
  css        | "CSS"      | "Scroll-driven animations and sticky pins, with a media query for each screen."
}

fn exported(format: Format) -> Text {
  match format {
    :csv => to_csv(editor.outcomes)
    :json => to_json(editor.current, editor.outcomes)
    :css => to_css(editor.current, editor.outcomes)
  }
}

pub view ExportDialog(on.close) {
  var format = Format.csv
  live file_name = "scroll-ranges.{@format.name}"

  <dialog.Dialog class="export" aria-label="Export scroll ranges" on.close={on.close()}>
    <header>
      <h2>"Scroll ranges"</h2>
      match survey.problem_count.map(others => others + editor.problem_count) {
        none => <span class="badge">"Checking…"</span>
        some(0) => {}
        some(left) => <span class="badge danger">
          "{left.with_noun("problem", "problems")} left"
        </span>
      }
    </header>
    <tabs.Tabs
      id="format"
      aria-label="Format"
      items={Format.all}
      selected={@format}
      on.select={@format = value}
    >
      view label(choice) { {choice.label} }
    </tabs.Tabs>
    <tabs.Panel id="format" class="output">
      <p class="muted">{@format.hint}</p>
      if @format == :csv {
        <RangeTable/>
      } else {
        <code_view.Code text={exported(@format)} title={@file_name}/>
      }
    </tabs.Panel>
    <footer>
      <button on.click={on.close()}>"Close"</button>
      <button class="primary" on.click={Files.download(File([exported(@format)], @file_name))}>
        <Icon name={icons.download}/>"Download {@format.name.upper_ascii()}"
      </button>
    </footer>
  </dialog.Dialog>
}

view RangeTable() {
  live columns = [
    column("name", "Range"),
    column("block", "Block", width: 270),
    column("screen", "Screen", filter: true),
    column("start", "Start", numeric: true),
    column("end", "End", numeric: true),
    column("past_bottom", "Past the bottom", numeric: true),
  ]
  live rows = data_table.table(range_rows(editor.outcomes), row_id, @columns, is_paged: false)

  <DataTable table={@rows} label="Ranges" empty="There are no pins or effects to show."/>
}

fn row_id(row: RangeRow) -> Text { "{row.screen}-{row.effect_id else row.block_id}" }
