import test_tabs { BrowserTab, css, open_tab, role }

// The plainest bench: narrow, on steel legs, with nothing added. Its manual has eight steps.
pub fn open_plain() -> BrowserTab { open_tab("/?model=WB-MS0-0000") }

pub fn edit_topic(tab: BrowserTab, name: Str) {
  tab.click("Passages")
  if tab.is_visible("All topics") { tab.click("All topics") }
  tab.click(css("#open-{name}"))
}

pub fn pick(tab: BrowserTab, field: Str, option: Str) {
  tab.type(field, option)
  tab.click(role(:option, option))
  tab.press("escape")
}
