// Sending a drawing in a link, and opening one.
import test_tabs { BrowserTab, css, open_tab }
import ./classroom { delete_drawing, enter, open_with, rows, saved_drawings }
import ./rules/draft { Draft }
import ./rules/samples { bracket }

with test_tabs

const anns = Draft { ..bracket, title: `Ann's ½" plate & lid #2` }
const warning = "That link's drawing can't be used."

// The link, from its path on.
fn share(tab: BrowserTab) -> Text {
  tab.click(css(".upkeep button", text: "Share"))
  link = tab.value("Link")
  tab.click("Close")
  expect link.starts_with("http") and not link.has(' ')
  "/{link.cut_text("://").1?.cut('/').1 else panic("a link has a path")}"
}

fn anns_link() -> Text { share(open_with(anns)) }

test "a link starts its drawing on the same mill in another browser, and lists it once" {
  link = anns_link()
  tab = open_tab(link, browser: "student")
  tab.visit(link)
  expect tab.texts(css(".drawing h2")) == [anns.title] and not tab.is_visible(warning)
  expect rows(tab, "drawing", 4)
    == ["A −12.32 10.00 to do", "B −47.68 10.00 to do", "C −30.00 27.53 to do"]
  expect tab.texts(css(".axis-x .presets button")) == ["−2.5", "0", "+2.5"]
  tab.click("Inspect")
  expect tab.texts(css(".report .eyebrow")) == ["Inspection report · {anns.title} · Mill 97"]
  tab.click("Jobs")
  expect saved_drawings(tab) == [anns.title, "To pass: within 0.15 mm"]
  expect share(tab) == link
}

test "any title comes through a link unchanged" {
  title = each("100% + 5%20", " a=b&mill=3 ", "<b>\\u0041\{}", "铣床 🔩?/")
  sender = open_with(Draft { ..bracket, title })
  tab = open_tab(share(sender), browser: "student")
  tab.click("Jobs")
  tab.click(css(".upkeep button", text: "Edit"))
  expect tab.value("Title") == title
  expect tab.stored(:local, "drawings") == sender.stored(:local, "drawings")
}

test "a link names a mill only if the address does" {
  tab = open_tab(each("/", "/?mill=lathe"))
  tab.click("Jobs")
  enter(tab, bracket)
  tab.click("Save")
  link = share(tab)
  expect link.starts_with("/?drawing=") and not link.contains("mill")
}

fn expect_refusal(tab: BrowserTab) {
  expect tab.is_visible(warning) and tab.texts(css(".drawing h2")) == ["Practice plate"]
  expect tab.stored_keys(:local) == []
}

// link.tests cuts the drawing itself at every point. These also cut its escapes in two.
test "a link that's cut short starts the practice plate, and saves nothing" {
  set_time_limit(120s)
  link = anns_link()
  start = "/?mill=97&drawing".size
  half_sign = link.bytes.find_bytes("%C2%BD") else panic("the title has a ½")
  for from in [start, half_sign, link.size - 6] {
    for size in from..from + 6 {
      tab = open_tab(link.first_bytes(size), browser: "student")
      expect_refusal(tab)
      tab.close()
    }
  }
}

test "so does a link whose drawing breaks a rule" {
  (from, to) = each(("%3A150", "%3A100"), ("-12320", "12320"), ("%3A60000", "%3A101000"))
  tab = open_tab(anns_link().replace(from, to), browser: "student")
  expect_refusal(tab)
  tab.click("Jobs")
  expect saved_drawings(tab) == []
}

test "the warning stays until it's dismissed, or a job is started" {
  way: List<Text> = each(["Dismiss"], ["Jobs", "Start the Bolt circle"])
  tab = open_tab("/?drawing=lathe")
  tab.click("Crank X +5")
  expect tab.is_visible(warning)
  for button in way { tab.click(button) }
  expect not tab.is_visible(warning)
}

test "opening a link again keeps the result that's been earned on its drawing" {
  tab = open_with(bracket)
  link = share(tab)
  saved = tab.stored(:local, "drawings") else panic("nothing was saved")
  tab.store(:local, "drawings", saved.replace("]}}", `]},"best_miss":20}`))
  tab.visit(link)
  tab.click("Jobs")
  expect saved_drawings(tab) == ["Bracket", "Passed: within 0.020 mm"]
}

test "a reload doesn't bring back a linked drawing that's been edited or deleted" {
  set_time_limit(120s)
  (is_deleted, has_mill) = (each(true, false), each(true, false))
  link = anns_link()
  tab = open_tab(if has_mill { link } else { link.replace("mill=97&", "") }, browser: "student")
  tab.reload()
  tab.click("Tap back")
  tab.click("Jobs")
  if is_deleted {
    delete_drawing(tab, anns.title)
  } else {
    tab.click("Edit the {anns.title}")
    tab.type("Title", "Mine")
    tab.click("Save")
  }

  tab.click("Keep working")
  expect tab.texts(css(".drawing h2")) == [anns.title] and tab.browser_messages() == []
  expect tab.address() == if has_mill { "/?mill=97" } else { "/" }
  tab.reload()
  tab.click("Jobs")
  expect tab.texts(css(".jobs h3"))[3..] == if is_deleted { [] } else { ["Mine"] }
}

test "a link still starts its drawing in a browser that has no room to save it" {
  link = anns_link()
  tab = open_tab("/", browser: "student")
  tab.set_storage_full(true)
  tab.visit(link)
  expect tab.texts(css(".drawing h2")) == [anns.title]
}

test "a link's figures are refused, and not rounded, however odd they are" {
  (from, to) = each(
    ("-12320", "-9223372036854775808"),
    ("-12320", "1e400"),
    ("-12320", "-12320.5"),
    ("%3A2500", "%3Anull"),
    ("%3A60000", "%3A9223372036854775000"),
  )
  expect_refusal(open_tab(anns_link().replace(from, to), browser: "student"))
}

test "a title that only a link could hold is kept, and listed once" {
  link = anns_link().replace("Ann", each("%5Cud800", "A%5Cn%5Cu0000n"))
  tab = open_tab(link, browser: "student")
  saved = tab.stored(:local, "drawings")
  tab.reload()
  tab.click("Jobs")
  tab.click(css(".upkeep button", text: "Edit"))
  tab.click("Save")
  expect tab.count(css(".upkeep")) == 1 and tab.stored(:local, "drawings") == saved
}
