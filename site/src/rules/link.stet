// A drawing, as a link holds it.
import json
import ./job { Drawing }

pub fn link_text(drawing: Drawing) -> Text {
  // A link opens exactly the drawing that was shared.
  claim read_link(result) == drawing

  json.encode(drawing)
}

// None if the text is cut short, or its drawing breaks a rule.
pub fn read_link(text: Str) -> Drawing? { json.try_decode<Drawing>(text) }
