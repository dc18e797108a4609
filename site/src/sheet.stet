// A return as it would be on paper, and its history. Commissioners and clerks see the same one.
import fields
import icons { Icon }
import extra/data_table
import ../../share/totals { Line, Totals, topic_lines }
import ../../share/versions { Review, Status, Version }
import ./dates { day_of }

// One column of totals. Those that differ from the first column's are marked, unless it's only
// there as background, as another month is.
pub data Figures { heading: Text, totals: Totals, is_background: Bool = false }

pub data SheetRow { slug: Text, label: Text }

pub SheetRow is fields.Fields

// If a line is `chosen`, any other can be pressed to choose that one.
pub view Sheet(figures: [Figures], questioned: Line?, chosen: Line? = none, on.choose: Line) {
  live topics =
    topic_lines.filter(line => line == questioned or figures.any(it => it.totals.on(line) > 0))
  live lines = [Line.visits, Line.consultations] + @topics + [Line.active_days]
  live rows = @lines.map(line => SheetRow { slug: line.slug(), label: line.label() })
  live columns = [data_table.column("label", "Total", sortable: false, cell_class: "wrap")]
    + figures.map(it => data_table.column(it.heading, it.heading, numeric: true, has_data: false))
  live table = data_table.table(@rows, row => row.slug, @columns)

  <data_table.Table table={@table} label="Totals" cards={false} class="sheet">
    view cell(row, field) {
      line = totals.line_with_slug(row.slug) else return
      if figures.first_where(it => it.heading == field) is some(column) {
        count = column.totals.on(line)
        differs = not column.is_background and figures.first()?.totals.on(line) != count
        <span class.differs={differs} class.muted={column.is_background}>"{count}"</span>
      } else {
        <span class="line" class.topic={line is :topic(_)} class.questioned={line == questioned}>
          if chosen is none {
            {line.label()}
          } else {
            <button
              class="link row-link"
              aria-current={if line == chosen { "true" }}
              on.click={on.choose(line)}
            >
              {line.label()}
            </button>
          }
          if line == questioned { <Icon name={icons.circle_help} aria-label="Questioned"/> }
        </span>
      }
    }
  </data_table.Table>
  if @topics.size < topic_lines.size {
    <small class="muted">"Topics with no consultations are left out."</small>
  }
}

pub view StatusBadge(status: Status) {
  <span
    class="badge"
    class.primary={status is :waiting}
    class.warning={status is :questioned}
    class.success={status is :accepted}
  >
    {status.label}
  </span>
}

// The ward office's stamp, on a version that it has accepted.
pub view Seal(version: Version?) {
  if version is some(shown) and shown.status is :accepted and shown.review is some(review) {
    <p class="seal" aria-hidden="true">
      <b>"Accepted"</b><span>{day_of(review.at)}</span><span>{review.clerk}</span>
    </p>
  }
}

pub view History(versions: [Version]) {
  if not versions.is_empty() {
    <h2>"History"</h2>
    <ol class="history">
      for version in versions.reversed() { <VersionEvents version={version}/> }
    </ol>
  }
}

view VersionEvents(version: Version) {
  if version.review is some(review) { <ReviewEvent review={review} number={version.number}/> }
  if version.earlier_question is some(review) {
    <ReviewEvent review={review} number={version.number}/>
  }
  <li>
    <p>"Version {version.number} was handed in: {summary(version.totals)}"</p>
    <small>{day_of(version.handed_in_at)}</small>
  </li>
}

view ReviewEvent(review: Review, number: Int) {
  <li>
    if review.question is some(question) {
      <p>"{review.clerk} questioned {question.line.label()}: " <q>{question.message}</q></p>
    } else {
      <p>"{review.clerk} accepted version {number}"</p>
    }
    <small>{day_of(review.at)}</small>
  </li>
}

// "5 visits, 4 consultations and 6 active days"
pub fn summary(figures: Totals) -> Text {
  visits = figures.visits.with_noun("visit", "visits")
  consultations = figures.consultations.with_noun("consultation", "consultations")
  "{visits}, {consultations} and {figures.active_days.with_noun("active day", "active days")}"
}
