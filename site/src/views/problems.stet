// The list of what goes wrong, and where.
import icons { Icon }
import widgets/toasts
import ../rules/fixes { find_fix }
import ../rules/findings { Problem, Subject }
import ../rules/reports { Report, describe, reports_on }
import ../rules/screens { Device }
import ../state/editor
import ../state/navigation

pub view Problems() {
  live all = reports_on(editor.current, editor.checks)

  if @all.is_empty() {
    <div class="empty all-clear">
      <Icon name={icons.circle_check}/>
      <strong>"It works on all three screens"</strong>
      <p>"Every effect finishes, and all of the text can be read."</p>
    </div>
  } else {
    <p class="intro muted">
      "Scroll any preview to play the story. Pick a problem to see it happen."
    </p>
    <ul class="reports" tabindex="-1">
      for report in @all { <Card report={report}/> }
    </ul>
  }
}

fn fix(subject: Subject) {
  found = find_fix(editor.current, subject) else {
    toasts.show("No small change solves this on every screen.", kind: :warning)
    return navigation.inspect(subject)
  }

  editor.make(found.change)
  toasts.show(found.summary, kind: :success)
}

view Card(report: Report<Device>) {
  <li class="report">
    <header>
      <h2>{report.title}</h2>
      <button class="small" aria-label="Fix {report.title}" on.click={fix(report.subject)}>
        <Icon name={icons.wand_sparkles}/>"Fix"
      </button>
    </header>
    <ProblemLines subject={report.subject} lines={report.lines}/>
  </li>
}

pub view ProblemLines(subject: Subject, lines: [(Device, Problem)]) {
  for i, (device, problem) in lines key i {
    <button class="plain problem" on.click={navigation.show_problem(subject, device, problem)}>
      <strong>"{device.label} "</strong>
      <span>{describe(problem)}</span>
    </button>
  }
}
