// Totals, as the screens draw them.
import ../../share/totals { Totals, main_lines }

pub view MainTotals(figures: Totals) {
  <dl class="stats three">
    for line in main_lines key line {
      <div><dt>{line.label()}</dt><dd>{figures.on(line).with_commas()}</dd></div>
    }
  </dl>
}

// The topics that had any consultations, with the commonest first.
pub view TopicBars(figures: Totals) {
  live topics = figures.topics.filter(it => it.count > 0).sorted_by(it => -Int(it.count))

  if @topics.first() is some(most) {
    <div class="card stack">
      <h3>"Consultations by topic"</h3>
      <ul class="bars">
        for row in @topics key row.topic {
          <li>
            <span class="topic">{row.topic.label}</span>
            <span class="bar" style.width="{row.count * 100 / most.count}%"></span>
            <b>{row.count.with_commas()}</b>
          </li>
        }
      </ul>
    </div>
  }
}
