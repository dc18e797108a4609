// What a form has already written, by tries whose replies were lost.
import page
import ../../share/entries { Entry, FormId, Source }
import ../../src/diary

pub helper earlier_tries() {
  var id = new_id()
  var has_failed = false  // Until then there's nothing to ask about.
  pub live form_id = @id

  // An entry stays here as it was first seen, even if it's then edited or deleted elsewhere.
  var known = Map<Source, Entry>()
  live saved = Server.diary.written_by(if @has_failed { @id } else { none })

  task remember {
    restart on @saved

    for row in @saved else [] { _ = @known.get_or_insert(row.source, row.entry) }
  }

  pub fn written(household_id: Text? = none) -> Entry? {
    @known.get(Source { form_id: @id, household_id })
  }

  // Call this when a save fails, since it may have been only the reply that was lost.
  pub fn ask_what_was_saved() { @has_failed = true }

  // Call this when the form goes on to another entry.
  pub fn start_afresh() {
    @id = new_id()
    @has_failed = false
  }
}

fn new_id() -> FormId {
  FormId.of(page.uuid()) else panic("a UUID has 36 characters")
}
