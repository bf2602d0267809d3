// Reads what the writer has selected. Each part of a story has a field whose id is its name.
import browser
import ./tying { Part, Selection }

pub fn in_field(part: Part) -> Selection? {
  field = try (try document.get_element_by_id(part.name)).as<HTMLTextAreaElement>()
  (text, start, end) = (field.value, field.selection_start, field.selection_end)
  Selection {
    part,
    before: String.slice(text, 0, start),
    words: String.slice(text, start, end),
    after: String.slice(text, end, text.utf16_size()),
  }
}
