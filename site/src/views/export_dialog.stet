import browser
import icons { Icon }
import extra/code_view
import extra/data_table { DataTable, column }
import widgets/dialog
import widgets/tabs
import ../publishing/document { to_page }
import ../rules/stylesheet { to_css }
import ../rules/ranges { RangeRow, range_rows, to_csv, to_json }
import ../state/editor
import ../state/photos
import ../state/survey

table Format | label: Str | hint: Str {
  csv        | "Table"    | "Each pin and effect, in pixels scrolled from the top of the page."
  json       | "JSON"     | "The same ranges for a script, with each effect's keyframes in percent."
  css        | "CSS"      | "Scroll-driven animations and sticky pins, with a media query for each screen."
  page       | "Page"     | "The story itself, as one HTML file that holds its pictures and needs no network."
}

fn exported(format: Format) -> Text {
  match format {
    :csv => to_csv(editor.previews)
    :json => to_json(editor.current, editor.previews)
    :css => to_css(editor.current, editor.previews)
    :page => to_page(editor.current, photos.used_in(editor.current).0)
  }
}

pub view ExportDialog(on.close) {
  var format = Format.csv
  var lacking_photos: List<Text> = []
  live is_page = @format == :page
  live file_name = if @is_page { "story.html" } else { "scroll-ranges.{@format.name}" }

  fn download() {
    text = exported(@format) catch missing {
      @lacking_photos = missing.blocks
      return
    }

    @lacking_photos = []
    Files.download(File([text], @file_name))
  }

  <dialog.Dialog class="export" aria-label="Export scroll ranges" on.close={on.close()}>
    <header>
      <h2>
        if @is_page { "The page" } else { "Scroll ranges" }
      </h2>
      match survey.verdict.total_count() {
        none => <span class="badge">"Checking…"</span>
        some(0) => {}
        some(left) => <span class="badge danger">
          "{left.with_noun("problem", "problems")} left"
        </span>
      }
    </header>
    <tabs.Tabs
      id="format"
      aria-label="Format"
      items={Format.all}
      selected={@format}
      on.select={@format = value}
    >
      view label(choice) { {choice.label} }
    </tabs.Tabs>
    <tabs.Panel id="format" class="output">
      <p class="muted">{@format.hint}</p>
      match @format {
        :csv => <RangeTable/>
        :json => <code_view.Code
          text={to_json(editor.current, editor.previews)}
          title={@file_name}
        />
        :css => <code_view.Code text={to_css(editor.current, editor.previews)} title={@file_name}/>
        :page => <AboutThePage lacking_photos={@lacking_photos}/>
      }
    </tabs.Panel>
    <footer>
      <button on.click={on.close()}>"Close"</button>
      <button class="primary" on.click={download()}>
        <Icon name={icons.download}/>
        if @is_page { "Download page" } else { "Download {@format.name.upper_ascii()}" }
      </button>
    </footer>
  </dialog.Dialog>
}

view AboutThePage(lacking_photos: [Text]) {
  if not lacking_photos.is_empty() {
    names = lacking_photos.map(name => "“{name}”").join(", ")
    <p class="alert danger" role="alert">
      "Nothing was downloaded, since this browser doesn't have the photo for {names}. Add it again, or choose another picture."
    </p>
  }
  <ul>
    <li>"In a window of any size, it looks and plays like a preview of that size."</li>
    <li>"Where it's too short to scroll, it applies no effects."</li>
    <li>
      "With reduced motion or with scripts off, it shows every block in order, with no pins or effects."
    </li>
    <li>"Its title is the first heading, and a picture's name is its description."</li>
  </ul>
}

view RangeTable() {
  live columns = [
    column("name", "Range"),
    column("block", "Block", width: 270),
    column("screen", "Screen", filter: true),
    column("start", "Start", numeric: true),
    column("end", "End", numeric: true),
    column("past_bottom", "Past the bottom", numeric: true),
  ]
  live rows = data_table.table(range_rows(editor.previews), row_id, @columns, is_paged: false)

  <DataTable table={@rows} label="Ranges" empty="There are no pins or effects to show."/>
}

fn row_id(row: RangeRow) -> Text { "{row.screen}-{row.effect_id else row.block_id}" }
