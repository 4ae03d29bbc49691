// Types into the built program, and checks what it draws.
//
// Keep this to starting, a key or two and quitting. Test whole screens with a ui.Session.
import io
import ./session

fn main() {
  var run = session.start()
  run.wait_for("To draw a group")

  // A group with its speaker to the west, and a window in front of it.
  run.press("gllj hR lllllw")
  run.wait_for("No setting works")

  // The window is carried to behind the speaker.
  run.press(" hhhhhhhhh ")
  run.wait_for("This plan works")
  run.press("p")
  run.wait_for("ready to print")
  run.press("q")
  run.wait_for_exit(0)
  if not io.read_text("arrangement.txt").contains("A→a") { panic("the sheet isn't the new plan") }
  if not io.read_text("plaza.json").contains(`"column": 6`) { panic("the last move wasn't saved") }
}
