import test_tabs { open_tab }
import ./driving { set_sounds, step }
import ./reading { counter }
import ./score { Instrument }

test "the browser's Web Audio accepts every voice" with test_tabs {
  set_time_limit(120s)
  tab = open_tab("/")
  tab.click("Skip ahead")
  for instrument in Instrument.all {
    set_sounds(tab, [("Instrument", instrument.label), ("Volume", "{Int(instrument) * 30}")])
    step(tab, 3)
  }

  expect counter(tab) == "Take 1, beat 169"
}
