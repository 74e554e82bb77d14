import test_tabs { BrowserTab, css, wait }
import ./cup { Cup }
import ./rules/dice { Roll }

// Gives these rolls in order.
pub data LoadedCup { rolls: List<Roll> }

pub LoadedCup is Cup {
  fn roll(edit self) -> Roll { @rolls.remove(0) }
}

pub fn roll(tab: BrowserTab) {
  tab.click(css("#roll"))
  wait(450ms)
}

// Rolls, and keeps the first die.
pub fn hop(tab: BrowserTab) {
  roll(tab)
  tab.click(css(".die:first-of-type"))
  wait(1600ms)
}

pub fn rest(tab: BrowserTab) {
  tab.click(css("#rest"))
  wait(750ms)
}

pub fn commentary(tab: BrowserTab) -> List<Text> { tab.texts(css(".commentary > *")) }
