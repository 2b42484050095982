# Reviews

## 2027-01-09, of 2841213

Two bugs, both when a typed figure is finished without Enter. I found none in the puzzles, the
hints, the standings or Take it back. Each case starts afresh in County League 1, in Chromium.

### Bugs

**1. In a narrow window, a tap or a right click that finishes a figure misses what it was aimed at.**

- Input: on a 744 × 1133 touch screen with a keyboard, tap the Bolts' Won and type 2, without Enter.
  Tap Cogs v Diodes, and then Draw.
  - Right answer: Cogs v Diodes shows "drew ?–?", as it does after Enter. README.md says that
    leaving a space writes its figure, and that you pick a match to note it.
  - It did: the first tap wrote the 2 but picked nothing, so the draw went into Axles v Bolts. Taps
    on a mark and on Give me a hint are lost too.
- Input: in a 480 × 1400 window, click the Bolts' Won and type 2, without Enter. Right-click the
  middle of the Axles' 3.
  - Right answer: Axles v Bolts shows "0/1/2/4/5–?", as it does after Enter.
  - It did: it crossed off "Bolts won", which is the true outcome, and shows "no loss ?–?". At 700
    pixels the right click does nothing.

It happens with a figure that clashes, and for the right click with one that's refused, such as 9.
A 1 is fine, and so is a left click. `tab.tap` shows it in a test. `tab.right_click` didn't, so I
sent mouse events to the released page.

**2. A typed figure is never written if you leave its space by a drag that ends below the page.**

- Input: in a 1300 × 1000 window, click the Bolts' Won and type 2. Press the mouse on the small
  print, drag down to the empty background under the commentary, and let go. Note that the Cogs beat
  the Axles, ask for a hint, and reload.
- Right answer: the 2 is written, since README.md says that a figure is written "when you leave its
  space". So its row clashes, the referee calls it wrong, and it's there after the reload.
- It did: the 2 stays faintly on the stain, with no clash, and the referee offers a step. After the
  reload the note is there and the 2 has gone.

### For the owner to decide

- A damaged link opens another puzzle and doesn't say so. `/?league=world&number=7.`, with a
  sentence's full stop, opens World Series 1, and `/?league=World&number=7` opens County League 7.
  A test expects this, but README.md says that an unknown address says there's no such puzzle.
- A double click on Give me a hint, when there's a mistake, also presses Take it back. The note
  changes before you can read which match it was. Undo brings it back.
- At full time, pick the Bolts' Won and press Ctrl+Z. The pad still names that space, but 1 and
  Enter write nothing, because the space has lost the focus.
- A figure that's typed and not finished is lost at a reload or at the browser's Back.
- The gaps that README.md names are as it says. Two tabs that saved at the same instant lost a note
  in 15 tries of 15, and in none when 50 ms apart, so a person is unlikely to meet it. A wrong note
  from an earlier release is cleared by Take it back, and Undo restores it.

### What I tried

- 97 random puzzles from all four leagues, on the released page. A separate solver read each one's
  table and commentary, and found just one answer.
- About 20,000 presses in those puzzles, first at random and then by hints to full time. They
  included notes, ruling out, figures, Undo, Redo, Start again, reloads and 547 slips taken back.
  After each, a separate model checked both cells, the standings, every tick and cross, the kind of
  hint and the cup. Nothing differed, and nothing panicked.
- Setting every 94th puzzle down from 999999, 10,000 each with five teams and with six. None hung,
  panicked, kept its whole table or had fewer than two lines of commentary.
- Odd figures (+3, −3, 03, 1e1, 40 digits), the number pad, shifted digits, Caps Lock, two tabs, a
  save that's cut short, and full storage.
- Two slips planted in a copy, which passed every proof. One made Write it in ignore your note, and
  one made clashes ignore the surviving figures. The committed code is right in both.

I tried no other browser, no real touch screen and no screen reader.

## 2027-01-09, a second look, of e5705e6

One small new bug, and one more way to meet the first bug above. The code hasn't changed since that
review, so its two bugs stand. Each case starts afresh in County League 1 unless it names another
puzzle, in Chromium.

### Bugs

**3. After a right click on a cell, or a click that slides off it, that cell has the focus and the
keys write over another match.**

- Input: click Axles v Bolts and type 0 and 2. Right-click Cogs v Diodes, press Escape, and type 4
  and 0. Or, in place of the right click, press near the foot of Cogs v Diodes and let go 8 pixels
  lower, just outside it.
- Right answer: the keys write in the cell that has the focus, so either Cogs v Diodes is picked or
  it doesn't get the focus. keys.tests has that rule, and 9625a62 mended the same harm for Tab.
- It did: Cogs v Diodes got the focus ring and stayed empty, and the true 0–2 in Axles v Bolts became
  "won 4–0". The white outline and the buttons did stay with Axles v Bolts, and Undo is a remedy.

`tab.right_click` shows it in a test.

**More of bug 1: in a wide window too, a tap on the pad is lost after a figure that's refused.**

- Input: on a 1300 × 900 touch screen with a keyboard, tap the Bolts' Won and type 9, without Enter.
  Tap the pad's 1.
- Right answer: the 1 is written, as it is by mouse, or by touch after Enter.
- It did: it refused the 9 and wrote nothing. A tap on Rub out is lost in the same way.

### For the owner to decide

- If the browser is killed, the latest notes can be lost, which README.md doesn't say. A note was
  lost when it was killed 10 seconds later, and kept at 70. `stet doc PAGES.Saving` has a remedy.
- The pad can say "Type or pick…" while typing doesn't reach its space. Pick the Bolts' Won, click
  the pad's title or a column's heading, and type 1 and Enter: nothing is written. Click "Final
  table" or the small print instead, and the 1 goes into Axles v Bolts.
- Looking at another tab finishes a figure. In National Final 1, type 1 in the Axles' For, go to
  another tab and back, and type 0 and Enter. The figure is 0, and not 10.
- Taking a choice back also forgets what was crossed off in its row. Rule out 3, 4 and 5 for the
  Axles, and press their 1 twice. The cell goes from "≤2–?" to "?–?".
- Start again doesn't ask, and a reload ends Undo, so the two together lose a grid for good.
- README.md says that a step goes when you write any figure. It stays if you rub out a figure that
  you had when you asked, and write the same one again. That gives nothing away.
- In high contrast mode (forced colors), a crossed-off number has no stroke, and the table doesn't
  mark a hint's clue. With a Russian keyboard layout, the W key does nothing, though Ctrl+Z works.

### What I tried

- The referee's words, in the working of 1,200 puzzles, 300 from each league. A separate reader took
  all 34,613 steps. Each reason was true, each conclusion followed from the words alone and was just
  what got written in, and every working ended at the answer.
- 200 of those on the released page. Each had the same answer and working as the native code, and
  neither the puzzle nor its working took more than 0.6 seconds to open.
- 4,000 random clicks, taps and keys, in two live tabs of one puzzle, one by mouse and one by touch.
  The tabs always agreed, a reload kept everything, and nothing panicked. It met bug 1 five times.
- A tab that was really frozen, one brought back by Back, storage that's blocked or cleared, a slow
  network, and moving between puzzles.
- Double clicks and taps on the last score, on each button at full time and on the working's Close.
- Keys after a button is disabled or the help is closed, an input method, and dropped text.
- Dark mode, a 320-pixel phone and a phone on its side.

I too tried no other browser, no real touch screen and no screen reader.
