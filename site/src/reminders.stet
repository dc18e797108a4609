// Tells a commissioner which returns need them.
import icons { Icon }
import ../../src/progress { ToDo }
import ./dates { month_title }

// Any more would push the diary off the screen.
const max_shown = 2

pub view Reminders(to_do: [ToDo]) {
  for item in to_do[..min(to_do.size, max_shown)] {
    title = month_title(item.month)
    <a
      class="alert reminder"
      class.warning={item.status is :questioned}
      href="/returns/{item.month}"
    >
      match item.status {
        :questioned => {
          <Icon name={icons.circle_help}/>
          <span>"The ward office has a question about {title}"</span>
        }
        :not_handed_in => {
          <Icon name={icons.send}/>
          <span>"Your return for {title} is due"</span>
        }
        else => {
          <Icon name={icons.pencil}/>
          <span>"Your diary has changed. Correct your return for {title}"</span>
        }
      }
      <Icon name={icons.chevron_right}/>
    </a>
  }
  if to_do.size > max_shown {
    <small class="muted">
      "After these, you have {(to_do.size - max_shown).with_noun("more return", "more returns")} to do."
    </small>
  }
}
