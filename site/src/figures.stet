// Totals, as the screens draw them.
import ../../share/totals { Totals, main_lines }

pub view MainTotals(figures: Totals) {
  <dl class="stats three">
    for line in main_lines key line {
      <div><dt>{line.label()}</dt><dd>{figures.on(line).with_commas()}</dd></div>
    }
  </dl>
}
