// A glove often presses twice, and by then the button may mean something else. A guard ignores that
// second press. There are four, and their differences are meant:
//
//   Where             After a press of     It ignores           It ends early if
//   guide.stet        Back or forward      both                 the setup closes
//   question.stet     a moment's answer    a doubt's answers    (never)
//   question.stet     "Yes, keep it"       that button alone    the question goes
//   keypad.stet       Next/Save or Missed  that key alone       she presses anything else
//
// The setup and the questions put something new under her finger, which she needs time to read. The
// keys never move, and she may be catching up, so they ignore only what must be a bounce.

const bounce_time = 600ms

// It lasts as long as the view or the file that has it.
pub helper bounce_guard() {
  pub live is_up = raise.running

  pub action raise() {
    restart if running

    await sleep(bounce_time)
  }

  pub fn drop() { raise.stop() }

  // Whether a press counts. One that does raises the guard, and one that doesn't leaves it alone.
  pub fn admits() -> Bool {
    if @is_up { return false }
    raise()
    true
  }
}
