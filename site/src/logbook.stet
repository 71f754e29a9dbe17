// What the browser remembers between evenings.
import json { Json }
import storage

data Logbook { has_instructor: Bool = true }
Logbook is Json

live saved = storage.slot("logbook", Logbook {})

pub live has_instructor = @saved.value.has_instructor

pub fn set_instructor(is_on: Bool) { @saved.change(book => book.has_instructor = is_on) }
