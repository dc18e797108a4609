// Tells a commissioner which returns need them.
import icons { Icon }
import ../../src/progress { ToDo }
import ./dates { month_title }

// Any more would push the diary off the screen.
const max_shown = 2

pub view Reminders(to_do: [ToDo]) {
  for item in to_do[..min(to_do.size, max_shown)] {
    is_questioned = item.status is :questioned
    <a class="alert reminder" class.warning={is_questioned} href="/returns/{item.month}">
      if is_questioned {
        <Icon name={icons.circle_help}/>
        <span>"The ward office has a question about {month_title(item.month)}"</span>
      } else {
        <Icon name={icons.send}/>
        <span>"Your return for {month_title(item.month)} is due"</span>
      }
      <Icon name={icons.chevron_right}/>
    </a>
  }
  if to_do.size > max_shown {
    <small class="muted">
      "After these, you have {(to_do.size - max_shown).with_noun("more return", "more returns")} to do."
    </small>
  }
}
