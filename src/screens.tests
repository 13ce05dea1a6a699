// Ways to read a screen, for any test to use.
import test_tabs { BrowserTab, css }

// My group's heading and what's under it, and then each pupil's name and any mark that they have in
// red.
pub fn my_group(tab: BrowserTab) -> List<Text> {
  tab.texts(css(".mine hgroup > *, .mine .pupil-link, .mine li .danger"))
}

// The heading of Everyone's "Not yet counted", with its number, and each sentence below it.
pub fn not_yet_counted(tab: BrowserTab) -> List<Text> {
  tab.texts(css(".uncounted h2, .uncounted p"))
}

pub const everyone_was_ticked = "Everyone was ticked in the latest roll."
