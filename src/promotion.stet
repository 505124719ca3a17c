// Works out what would happen if a hidden reference gave way to one of its dependents, the heir.
// The heir would be stored whole, and each of the others would take its smallest form beside that.
import ./forms { Choice }
import ./pages { Buffer, Canvas, empty_buffer, empty_canvas, page_on }
import ./records { RecordId, Records, footprint, record_bytes }

pub type Promotion {
  hidden: RecordId,
  pub readonly heir: RecordId,
  hidden_page: Canvas,
  heir_page: Canvas,
}

// The heir is the dependent with the smallest patch, so that the others' patches grow the least.
pub fn Promotion.new(records: Records, hidden: RecordId) -> Promotion {
  var heir = records.first_dependent(hidden) else panic("a hidden reference has a dependent")
  for id in records.dependents(hidden) {
    if records.get(id).size() < records.get(heir).size() { heir = id }
  }

  var promotion = Promotion { hidden, heir, hidden_page: empty_canvas(), heir_page: empty_canvas() }
  records.read(hidden, edit promotion.hidden_page)
  records.read(heir, edit promotion.heir_page)
  promotion
}

// Whether the dependents' new forms would take no more room than the reference and patches do now.
pub fn Promotion.pays(self, records: Records) -> Bool {
  var room = record_bytes + records.get(@hidden).footprint()
  for id in records.dependents(@hidden) { room += records.get(id).footprint() }

  var scratch = empty_buffer()
  for id in records.dependents(@hidden) {
    choice = @new_form(id, page_on(@page_of(records, id)), edit scratch)
    room -= footprint(choice.size, choice.encoding is not :patched(_))
    if room < 0 { return false }
  }

  true
}

// Reads a dependent without expanding the reference again.
pub fn Promotion.page_of(self, records: Records, id: RecordId) -> Canvas {
  var page = @hidden_page
  records.apply_patch(id, edit page)
  page
}

// Leaves the form that a dependent's page would take at the start of `out`.
pub fn Promotion.new_form(self, id: RecordId, page: [u8], edit out: Buffer) -> Choice {
  twins = [@heir]
  twin_count = if id == @heir { 0 } else { 1 }
  forms.smallest(page, twins[..twin_count], (_, edit twin) => twin.copy_from(@heir_page), edit out)
}
