// Working the dialog in which a steward gives a later time.
import test_tabs { BrowserTab, css }

pub fn ask(tab: BrowserTab, button: Str, time: Str) {
  tab.click(button)
  tab.type(css("dialog input"), time)
  tab.click("See what changes")
}

pub fn effect(tab: BrowserTab) -> List<Text> {
  tab.texts(css(".effect p, .effect b, .effect span"))
}
