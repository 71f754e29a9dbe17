import ./draft { Draft }
import ./job { Standard }
import ./samples { Seed, bracket, drawn }

fn titled(title: Str) -> Drawing { drawn(Draft { ..bracket, title }) }

fn shelf_of(titles: List<Text>) -> Shelf {
  var shelf = Shelf()
  for title in titles {
    shelf.add(titled(title))
    shelf.record(titled(title), 20)
  }

  shelf
}

fn listing(shelf: Shelf) -> List<(Text, Int?)> {
  shelf.entries.map(entry => (entry.drawing.title, shelf.best_miss(entry.drawing)))
}

test "a drawing that's added again keeps its place and its result" {
  var shelf = shelf_of(["a", "b"])
  shelf.add(titled("a"))
  expect listing(shelf) == [("a", 20), ("b", 20)]
}

test "the same holes in another order are another drawing" {
  var shelf = Shelf()
  for holes in ["-10, 10\n-20, 10", "-20, 10\n-10, 10", "−10.00,10\n\n-20.0, +10"] {
    shelf.add(drawn(Draft { ..bracket, holes }))
  }

  expect shelf.entries.size == 2
}

fn after_edit(before: Str, after: Str) -> List<(Text, Int?)> {
  var shelf = shelf_of(["a", "b"])
  shelf.replace(titled(before), titled(after))
  listing(shelf)
}

test after_edit {
  "a", "a" => [("a", 20), ("b", 20)]
  "a", "c" => [("c", none), ("b", 20)]
  "a", "b" => [("b", 20)]
  // Another tab has deleted the drawing that was being edited.
  "c", "c" => [("a", 20), ("b", 20), ("c", none)]
  "c", "d" => [("a", 20), ("b", 20), ("d", none)]
}

test "a deleted drawing's result is gone, and a part that's made from it doesn't bring it back" {
  var shelf = shelf_of(["a", "b"])
  shelf.remove(titled("a"))
  shelf.record(titled("a"), 10)
  expect listing(shelf) == [("b", 20)]
  shelf.add(titled("a"))
  expect listing(shelf) == [("b", 20), ("a", none)]
}

test "only a better part replaces a result" {
  var shelf = shelf_of(["a", "b"])
  shelf.record(titled("a"), 30)
  shelf.record(titled("b"), 10)
  expect listing(shelf) == [("a", 20), ("b", 10)]
}

test "a copy of the practice plate doesn't earn that job's result" {
  var shelf = Shelf()
  shelf.add(Job { ..Standard.plate.job(), standard: none })
  shelf.record(Standard.plate.job(), 0)
  expect listing(shelf) == [("Practice plate", none)]
}

test "a shelf reads back as it was saved" (seeds: List<Seed>, title: Text) {
  var shelf = shelf_of(["line\nbreak\r\u{2028}"])
  for seed in seeds { shelf.add(seed.drawing()) }
  if Draft { ..bracket, title }.drawing() is some(drawing) { shelf.add(drawing) }
  expect read_shelf(saved_text(shelf)) == shelf
}

fn damaged(from: Str, to: Str) -> List<(Text, Int?)> {
  var lines = saved_text(shelf_of(["a", "b", "c"])).lines().map(line => Text(line))
  expect lines[1].contains(from)
  lines[1] = lines[1].replace(from, to)
  listing(read_shelf(lines.join("\n")) else panic("there's always a shelf"))
}

test "a saved drawing that's damaged or breaks a rule is left out, and the rest open" {
  (from, to) = each(
    ("}", ""),
    (`"b"`, `" "`),
    (`"b"`, `"a"`),
    (":150", ":140"),
    (":150", ":155"),
    (":60000", ":60500"),
    (":2500", ":4000"),
    ("front_right", "front_left"),
    ("-12320", "-12325"),
    ("-12320", "-40690"),
    ("-12320", "-9223372036854775808"),
    (`"title"`, `"standard":"plate","title"`),
  )
  expect damaged(from, to) == [("a", 20), ("c", 20)]
}

test "a saved result that no part could earn is ignored" {
  expect damaged(":20", each(":-1", ":151")) == [("a", 20), ("b", none), ("c", 20)]
}
