// What the page's address asks for, and the links that send a drawing to a class.
import browser
import router
import ./logbook
import ./rules/job { Drawing }
import ./rules/link { link_text, read_link }

// An address such as ?mill=42 gives a whole class the same faults.
pub fn mill_number() -> Int? { router.query("mill")?.to_int() }

pub fn drawing() -> Drawing? { read_link(try router.query("drawing")) }

pub var has_bad_drawing = router.query("drawing") is not none and drawing() is none

pub fn dismiss_warning() { @has_bad_drawing = false }

// A reload opens the link again, which would bring back a drawing that's been edited or deleted.
task keep_linked_drawing {
  linked = drawing() else return
  logbook.add_drawing(linked)
  await until not logbook.shelf.has(linked)
  router.replace(if mill_number() is some(number) { "?mill={number}" } else { "?" })
}

// The drawing goes last, so that a link can't lose its end unnoticed.
pub fn link_to(shared: Drawing) -> Text {
  query: Href = if mill_number() is some(number) {
    "?mill={number}&drawing={link_text(shared)}"
  } else {
    "?drawing={link_text(shared)}"
  }

  "{window.origin}{window.location.pathname}{query}"
}
