// One household, with all of its entries. It has no address, since the browser's history would then
// show that there's a household.
import icons { Icon }
import widgets/dialog
import ../../share/households { ListedHousehold }
import ../../src/watch_list
import ./entry_list { EntryMonths }

pub view HouseholdSheet(row: ListedHousehold, on.close) {
  live entries = Server.watch_list.entries_of(row.id)
  live household = row.household

  <dialog.Sheet side={:right} aria-label="Household" class="household" on.close={on.close()}>
    <header>
      <hgroup>
        <h2>{@household.name}</h2>
        <p>"{@household.interval.with_noun("day", "days")} between visits"</p>
        if not @household.spellings.is_empty() {
          <p>"Also written {@household.spellings.join(" / ")}"</p>
        }
      </hgroup>
      <button class="ghost icon" aria-label="Close" on.click={on.close()}>
        <Icon name={icons.x}/>
      </button>
    </header>
    if not @household.note.is_blank() { <p class="note">{@household.note}</p> }
    if @entries is some(entries) {
      if entries.is_empty() { <p class="empty">"No entry in your diary has this name."</p> }
      <EntryMonths entries={entries}/>
    }
  </dialog.Sheet>
}
