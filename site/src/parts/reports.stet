// News that's too long for a toast, which stays at the top of the page until it's dismissed.
import icons { Icon }

data Report { key id: Int, heading: Text, lines: List<Text> }

var reports = List<Report>()
var next_id = 0

pub fn show(heading: Str, lines: [Text]) {
  @reports.push(Report { id: @next_id, heading, lines })
  @next_id += 1
}

pub view Reports() {
  for report in @reports {
    <div class="alert report" class.warning={not report.lines.is_empty()} role="alert">
      <strong>{report.heading}</strong>
      <button
        type="button"
        class="ghost icon small"
        aria-label="Dismiss this report"
        on.click={@reports.retain(it => it.id != report.id)}
      >
        <Icon name={icons.x}/>
      </button>
      if not report.lines.is_empty() {
        <ul tabindex="0">
          for at, line in report.lines key at { <li>{line}</li> }
        </ul>
      }
    </div>
  }
}
