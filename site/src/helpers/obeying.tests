// Does what the hint card says. It reads the words as a learner would, and not by the code that
// wrote them.
import test_tabs { BrowserTab, css }
import ./reading { hint_text }

// The control that an instruction means, going by its words and the labels on the page alone, and
// the setting if that's a slider.
pub fn control_for(words: Str) -> (Text, Text?) {
  if words.cut_text("number ") is (_, some(rest)) {
    (css(".guides b", text: rest.first_bytes(1)), none)
  } else if words.strip_prefix("Set the upper tension to ") is some(setting) {
    ("Upper tension", setting.replace(".", ""))
  } else if words.strip_prefix("Set the stitch length to ") is some(length) {
    ("Stitch length", length[..length.size - 1])
  } else if words.strip_prefix("Fit a new ") is some(kind) {
    (kind.replace(" needle.", ""), none)
  } else if words.strip_prefix("Choose a ") is some(scrap) {
    (scrap[..1].upper_ascii() + scrap[1..].replace(" scrap.", ""), none)
  } else {
    (button_for(words), none)
  }
}

table button_for(words: Str) -> Str {
  "Raise the presser foot, to part the tension discs." => "Foot up"
  "Lower the presser foot."     => "Foot down"
  "Turn the needle round."      => "Turn needle round"
  "Rethread the bobbin."        => "Rethread bobbin"
  "Choose the straight stitch." => "Straight"
  "Choose the zigzag stitch."   => "Zigzag"
  else                          => panic("no button does that")
}

pub fn obey(tab: BrowserTab, words: Str) {
  match control_for(words) {
    (slider, some(setting)) => tab.type(slider, setting)
    (button, none) => tab.click(button)
  }
}

// Does as the card says until it closes, and returns all that it said.
pub fn obey_the_card(tab: BrowserTab) -> List<Text> {
  var told = List<Text>()
  while tab.count(css(".hint")) > 0 {
    words = hint_text(tab)
    expect told.size < 14
    obey(tab, words)
    told.push(words)
  }

  told
}
