import codec

// A test can't read a color from the screen, so this reads the style sheet.
const styles: [u8] = embed "../../style.css"

fn text_between(start: Str, end: Str) -> Text {
  (_, some(rest)) = styles.cut_bytes(start) else panic("the style sheet has no such line")
  rest.cut_bytes(end).0.utf8_lossy()
}

fn color_of(strand: Strand) -> List<u8> {
  name = text_between(".thread-{strand.name} \{ --thread: var(", ")")

  // The spool and the bobbin are painted by these names too.
  expect name == "--{strand.name}-thread"
  codec.from_hex(text_between("{name}: #", ";")) else panic("that isn't a color")
}

test "the upper thread is red and the bobbin thread is blue, so a loop shows whose it is" {
  (upper, lower) = (color_of(:upper), color_of(:lower))
  expect Int(upper[0]) - upper[2] > 100 and Int(lower[2]) - lower[0] > 100
}
