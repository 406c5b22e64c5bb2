import widgets/floating

// A finger can't rest on something to get its tooltip, so a press shows the same words.
pub view PressedWords(words: Str, anchor: Str, side: floating.Side = :bottom, on.close) {
  // If a press on the words closed them, its click would go to the control that they cover.
  task close_at_press_outside {
    await Window.wait_for_press_outside("#pressed-words")
    await on.close()
  }

  <floating.Panel
    id="pressed-words"
    anchor={:element(anchor)}
    placement={floating.Placement { side, align: :center }}
  >
    <div role="tooltip">{words}</div>
  </floating.Panel>
}
