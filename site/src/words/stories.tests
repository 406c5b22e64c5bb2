// A moral is the lesson that's taken home, so each is held to what its job shows.
test "each moral teaches the cure for its own job" {
  expect moral(:nest).contains("Loops underneath are made of upper thread")
  expect moral(:nest).contains("Rethread with the foot up before you touch the bobbin or the dial")
  expect moral(:spool).contains("Foot up to thread, every guide in its turn, and foot down to sew")
  expect moral(:curtain).contains("bobbin thread shows on top, ease the tension")
  expect moral(:t_shirt).contains("give a knit a ballpoint")
  expect moral(:t_shirt).contains("sew it with a zigzag")
  expect moral(:jeans).contains("a stout needle and a firmer pull")
  expect moral(:jam).contains("check the whole path of the thread")
  expect moral(:coat).contains("on the side opposite to the thread that’s slack")
  expect moral(:attic).contains("threading comes first")
  expect moral(:cushion).contains("shorten the stitch again, and pull a test seam")
  expect moral(:mystery).contains("Threading first, then the needle, and the dial last of all")
}
