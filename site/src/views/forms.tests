import test_tabs { BrowserTab, open_tab, role }
import ../steps {
  form_of_edition, form_of_volume, form_of_work, page_of_volume, page_of_work, saved_catalog,
}

with test_tabs

const question = "Leave without saving?"

// Each form, with a field of it and the screen that leads to it.
data Form { list: Text, link: Str, address: Text, field: Str }

const forms = [
  Form { list: "/works", link: "Add a work", address: "/works/new", field: "English title" },
  Form {
    list: page_of_work("Rashi"),
    link: "Edit",
    address: form_of_work("Rashi"),
    field: "Author",
  },
  Form { list: "/sets", link: "Add an edition", address: "/sets/new", field: "Title" },
  Form {
    list: "/sets",
    link: "Edit Mikraot Gedolot",
    address: form_of_edition("Mikraot Gedolot"),
    field: "Title",
  },
  Form { list: "/volumes", link: "Add a volume", address: "/volumes/new", field: "Pages" },
  Form {
    list: page_of_volume("A 1"),
    link: "Edit",
    address: form_of_volume("A 1"),
    field: "Shelf mark",
  },
]

fn Form.open(self) -> BrowserTab {
  tab = open_tab(@list)
  tab.click(@link)
  tab
}

test "a link or Back asks before what was typed is lost, and no keeps it" {
  set_time_limit(120s)
  form = forms[each(0..forms.size)]
  tab = form.open()
  tab.type(form.field, "7")
  tab.click("Backup")
  tab.back()
  expect tab.browser_messages() == [question, question]
  expect tab.address() == form.address and tab.value(form.field) == "7"

  tab.set_allowed(:dialogs, true)
  tab.click("Backup")
  expect tab.address() == "/backup"

  // Nothing was saved.
  tab.click("Find")
  expect tab.is_visible("start your own")
}

test "the browser asks before a changed form is reloaded" {
  set_time_limit(120s)
  form = forms[each(0..forms.size)]
  tab = form.open()
  tab.type(form.field, "7")
  tab.reload()
  expect tab.browser_messages() == ["Leave site?"]
}

test "a form that's as it was is left without a question" {
  set_time_limit(120s)
  form = forms[each(0..forms.size)]
  tab = form.open()
  first_value = tab.value(form.field)
  tab.type(form.field, "7")
  tab.type(form.field, first_value)
  tab.click("Backup")
  expect tab.address() == "/backup" and tab.browser_messages().is_empty()
}

test "Save and Cancel don't ask, and nor does the screen that they lead to" {
  set_time_limit(120s)
  form = forms[each(1, 3, 5)]
  tab = form.open()
  tab.type(form.field, "7")
  tab.click(each("Save", "Cancel"))
  expect tab.address() == form.list

  tab.click("Backup")
  expect tab.address() == "/backup" and tab.browser_messages().is_empty()
}

test "a form whose Save was refused still asks" {
  tab = open_tab(form_of_volume("A 1"))
  tab.type("Shelf mark", "A 2")
  tab.click("Save")
  tab.click("Backup")
  expect tab.browser_messages() == [question] and tab.value("Shelf mark") == "A 2"
}

// Each way to correct a record, with two of its fields and something to type in each.
data Editor { address: Text, opener: Str, entries: [(Str, Str); 2] }

const editors = [
  Editor {
    address: page_of_work("Rashi"),
    opener: "Edit",
    entries: [("Author", "S"), ("English title", "R")],
  },
  Editor {
    address: "/sets",
    opener: "Edit Mikraot Gedolot",
    entries: [("Title", "G"), ("Place and year", "Vilna")],
  },
  Editor {
    address: page_of_volume("A 1"),
    opener: "Edit",
    entries: [("Shelf mark", "A 9"), ("Number in the set", "4")],
  },
  Editor {
    address: page_of_volume("A 1"),
    opener: "Edit pp. 115–136",
    entries: [("Note", "Torn"), ("Pages", "115-300")],
  },
]

test "of two tabs that correct one record, the later is told, and keeps what it typed" {
  set_time_limit(5m)
  editor = editors[each(0..editors.size)]
  (later, sooner) = (open_tab(editor.address), open_tab(editor.address))
  for (tab, (field, text)) in [(later, editor.entries[0]), (sooner, editor.entries[1])] {
    tab.click(editor.opener)
    tab.type(field, text)
  }

  sooner.click("Save")
  corrected = saved_catalog(sooner)
  later.click("Save")
  expect saved_catalog(later) == corrected
  expect later.has_text(role(:alert), "has been changed in another tab")
  expect later.value(editor.entries[0].0) == editor.entries[0].1
}

// Each form's field for picking works.
const pickers: List<(Text, Text)> = [
  (form_of_volume("A 1"), "In the margins"),
  (form_of_edition("Psalms with Commentaries"), "In the margins"),
  (form_of_work("Ramban"), "Books that it comments on"),
]

test "a name that's left in a picker counts as typing, and holds up Save until it's cleared" {
  set_time_limit(5m)
  (address, field) = pickers[each(0..pickers.size)]
  tab = open_tab(address)
  tab.type(field, each("Ra", "Malbim"))
  tab.press_in(field, "tab")
  tab.click("Backup")
  expect tab.browser_messages() == [question]

  tab.click("Save")
  expect tab.address() == address and tab.has_text(role(:alert), "or clear it.")

  tab.type(field, "")
  tab.press_in(field, "tab")
  tab.click("Save")
  expect tab.address() != address
}

test "whatever corrects a record, form or dialog, asks before a reload only once it's changed" {
  set_time_limit(120s)
  (editor, is_changed) = (editors[each(0..editors.size)], each(true, false))
  tab = open_tab(editor.address)
  tab.click(editor.opener)
  if is_changed { tab.type(editor.entries[0].0, editor.entries[0].1) }
  tab.reload()
  expect tab.browser_messages() == (if is_changed { ["Leave site?"] } else { [] })
}
