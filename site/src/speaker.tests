import test_tabs { open_tab }
import ./reading { counter, step }
import ./score { Instrument }

test "the browser's Web Audio accepts every voice" with test_tabs {
  set_time_limit(120s)
  tab = open_tab("/")
  tab.click("Skip ahead")
  for instrument in Instrument.all {
    tab.click("Sound")
    tab.type("Instrument", instrument.label)
    tab.type("Volume", "{Int(instrument) * 30}")
    tab.press("escape")
    step(tab, 3)
  }

  expect counter(tab) == "Take 1, beat 169"
}
