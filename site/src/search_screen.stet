// Looks through every month of the diary, as before a visit.
import ../../share/entries { Note }
import ../../src/diary
import ./entry_list { EntryMonths }
import ./layout { Shell }

view SearchScreen() at "/search" in Shell {
  // The words are often a resident's name, so they stay out of the address and the history.
  var words = ""
  live found = Server.diary.search(Note.of(@words) else "")

  <title>"Search"</title>
  <main class="flow narrow">
    <h1>"Search your diary"</h1>
    <input
      type="search"
      style.width="100%"
      style.max-width="none"
      aria-label="Words to find"
      placeholder="A name, a topic or a word from a note"
      value={edit @words}
      autocomplete="off"
      autofocus
    />
    if @words.is_blank() {
      <p class="empty">
        "Type a resident's name to see when you last met, and what you talked about."
      </p>
    } else if @found is some(found) {
      <p role="status" class="muted">
        if found.has_more {
          "These are the newest {found.entries.size}. Add a word to narrow them down."
        } else {
          "{found.entries.size.with_noun("entry", "entries")} found"
        }
      </p>
      <EntryMonths entries={found.entries}/>
    }
  </main>
}
