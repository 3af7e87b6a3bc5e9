// The list of what goes wrong, and where.
import icons { Icon }
import widgets/toasts
import ../rules/checks { other_sizes }
import ../rules/fixes { find_fix }
import ../rules/findings { Problem, Subject }
import ../rules/reports { Report, describe, reports_on, summarize }
import ../rules/screens { Device, Screen }
import ../rules/story { Effect }
import ../state/editor
import ../state/navigation
import ../state/survey
import ./size_list { SizeList }

pub view Problems() {
  if survey.verdict.standing() == :fails_on_previews {
    <p class="intro muted">
      "Scroll any preview to play the story. Pick a problem to see it happen."
    </p>
    <ul class="reports" tabindex="-1">
      for report in reports_on(editor.current, editor.checks) { <Card report={report}/> }
    </ul>
  } else {
    <AllClear/>
  }
  <OtherSizes/>
  <MarkedBlocks/>
}

// The previews have no problems, but the story only works if the other sizes have none either.
view AllClear() {
  live others = other_sizes(editor.current).size
  live standing = survey.verdict.standing()

  <div class="empty summary" class.all-clear={@standing == :works}>
    if @standing == :works {
      <Icon name={icons.circle_check}/>
      <strong>
        "It works on all three screens"
        if @others > 0 { " and {@others.with_noun("other size", "other sizes")}" }
      </strong>
      <p>{survey.verdict.assurance(editor.current)}</p>
    } else {
      <Icon name={icons.monitor_smartphone}/>
      <strong>"The three previews have no problems"</strong>
      <p>
        if @standing == :checking { "Checking the other sizes…" } else { "Some other sizes do." }
      </p>
    }
  </div>
}

view OtherSizes() {
  live count = survey.verdict.other_count()

  <section class="other-sizes" aria-label="Other sizes" tabindex="-1">
    <header>
      <h2>"Other sizes"</h2>
      <span class="count" class.troubled={@count is some(count) and count > 0}>
        match @count {
          none => "Checking…"
          some(0) => "No problems"
          some(count) => "{count.with_noun("problem", "problems")}"
        }
      </span>
      <SizeList/>
    </header>
    if survey.verdict.on_others is some(checks) {
      <ul class="reports">
        for report in reports_on(editor.current, checks) { <SizeCard report={report}/> }
      </ul>
    }
  </section>
}

// These come last, so that they never push a problem out of sight.
view MarkedBlocks() {
  live marked = editor.current.blocks.filter(block => block.is_intended)

  if not @marked.is_empty() {
    <section class="marked" aria-label="Marked as intended">
      <header><h2>"Marked as intended"</h2></header>
      <ul>
        for block in @marked {
          <li>
            <button class="plain marked-block" on.click={open_marked(block.id)}>
              <Icon name={icons.check}/><span>{block.content.title()}</span>
            </button>
            for effect in block.effects { <Overruns effect={effect}/> }
          </li>
        }
      </ul>
    </section>
  }
}

view Overruns(effect: Effect) {
  live places = survey.verdict.overruns(effect.id)

  if not @places.is_empty() {
    <p class="overruns muted">
      "“{effect.title()}” can't finish. It ends past the bottom on"
      for i, place in @places key i {
        " "
        <span>
          {place}{if i + 1 < @places.size { "," } else { "." }}
        </span>
      }
    </p>
  }
}

// The list goes as Edit opens, so the focus moves on to the block's switch.
fn open_marked(id: Int) {
  navigation.inspect(:block(id))
  Window.focus("as-intended")
}

fn fix(subject: Subject) {
  found = find_fix(editor.current, subject) else {
    toasts.show(
      "No small change solves this on every screen, so nothing was changed.",
      kind: :warning,
    )
    return navigation.inspect(subject)
  }

  editor.make(found.change)
  if found.remaining.is_empty() {
    toasts.show(found.summary, kind: :success)
  } else {
    sizes = found.remaining.size.with_noun("size", "sizes")
    toasts.show("{found.summary} The problem remains on {sizes}.", kind: :warning)
  }
}

// `name` tells this Fix button from the others, for a screen reader.
view CardHeader(subject: Subject, offers_fix: Bool, name: Str, children: view()) {
  <header>
    children()
    if offers_fix {
      <button class="small" aria-label="Fix {name}" on.click={fix(subject)}>
        <Icon name={icons.wand_sparkles}/>"Fix"
      </button>
    }
  </header>
}

view Card(report: Report<Device>) {
  <li class="report">
    <CardHeader subject={report.subject} offers_fix={report.offers_fix()} name={report.title}>
      <h2>{report.title}</h2>
    </CardHeader>
    <ProblemLines subject={report.subject} lines={report.lines}/>
  </li>
}

pub view ProblemLines(subject: Subject, lines: [(Device, Problem)]) {
  for i, (device, problem) in lines key i {
    <button class="plain problem" on.click={navigation.show_problem(subject, device, problem)}>
      <strong>"{device.label} "</strong>
      <span>{describe(problem)}</span>
    </button>
  }
}

// Each kind of problem is said once, above the sizes that have it.
view SizeCard(report: Report<Screen>) {
  live kinds = Set.of(report.lines.map(line => summarize(line.1).0))

  <li class="size-report">
    <CardHeader
      subject={report.subject}
      offers_fix={report.offers_fix()}
      name="{report.title} on other sizes"
    >
      <h3>{report.title}</h3>
    </CardHeader>
    for kind in @kinds {
      <p>{kind}</p>
      <div class="sizes">
        for i, (size, problem) in report.lines key i {
          (its_kind, amount) = summarize(problem)
          if its_kind != kind { continue }
          <button
            class="plain size-problem"
            aria-label="{size.label()} {describe(problem)}"
            on.click={navigation.show_problem_at(report.subject, size, problem)}
          >
            <strong>{size.label()}</strong>
            if amount is some(words) { " {words}" }
          </button>
        }
      </div>
    }
  </li>
}
