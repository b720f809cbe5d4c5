// The size of the hall's letters, in centimeters. The hall shrinks with the window, so they're
// larger in a narrow one. This isn't left to a style sheet, since the drawing makes room for them.
pub var size = size_for_window()

fn size_for_window() -> Int {
  if Window.matches_media("(max-width: 30rem)") { return 50 }
  if Window.matches_media("(max-width: 40rem)") { 30 } else { 19 }
}

task follow_window {
  loop {
    await Window.wait_for(["resize"])
    @size = size_for_window()
  }
}

// The floor and a bookcase's name board are this much deeper than usual, to hold large letters.
pub live extra_depth = max(@size - 30, 0)
