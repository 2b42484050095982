# Reviews

## 2027-01-09, of 2841213

Two bugs, both when a typed figure is finished without Enter. I found none in the puzzles, the
hints, the standings or Take it back. Each case starts afresh in County League 1, in Chromium.

### Bugs

**1. In a narrow window, a tap or a right click that finishes a figure misses what it was aimed at.**

- Input: on a 744 × 1133 touch screen with a keyboard, tap the Bolts' Won and type 2, without Enter.
  Tap Cogs v Diodes, and then Draw.
  - Right answer: Cogs v Diodes shows "drew ?–?", as it does after Enter. README.md says that
    leaving a space writes its figure, and that you pick a match to note it.
  - It did: the first tap wrote the 2 but picked nothing, so the draw went into Axles v Bolts. Taps
    on a mark and on Give me a hint are lost too.
- Input: in a 480 × 1400 window, click the Bolts' Won and type 2, without Enter. Right-click the
  middle of the Axles' 3.
  - Right answer: Axles v Bolts shows "0/1/2/4/5–?", as it does after Enter.
  - It did: it crossed off "Bolts won", which is the true outcome, and shows "no loss ?–?". At 700
    pixels the right click does nothing.

It happens with a figure that clashes, and for the right click with one that's refused, such as 9.
A 1 is fine, and so is a left click. `tab.tap` shows it in a test. `tab.right_click` didn't, so I
sent mouse events to the released page.

**2. A typed figure is never written if you leave its space by a drag that ends below the page.**

- Input: in a 1300 × 1000 window, click the Bolts' Won and type 2. Press the mouse on the small
  print, drag down to the empty background under the commentary, and let go. Note that the Cogs beat
  the Axles, ask for a hint, and reload.
- Right answer: the 2 is written, since README.md says that a figure is written "when you leave its
  space". So its row clashes, the referee calls it wrong, and it's there after the reload.
- It did: the 2 stays faintly on the stain, with no clash, and the referee offers a step. After the
  reload the note is there and the 2 has gone.

### For the owner to decide

- A damaged link opens another puzzle and doesn't say so. `/?league=world&number=7.`, with a
  sentence's full stop, opens World Series 1, and `/?league=World&number=7` opens County League 7.
  A test expects this, but README.md says that an unknown address says there's no such puzzle.
- A double click on Give me a hint, when there's a mistake, also presses Take it back. The note
  changes before you can read which match it was. Undo brings it back.
- At full time, pick the Bolts' Won and press Ctrl+Z. The pad still names that space, but 1 and
  Enter write nothing, because the space has lost the focus.
- A figure that's typed and not finished is lost at a reload or at the browser's Back.
- The gaps that README.md names are as it says. Two tabs that saved at the same instant lost a note
  in 15 tries of 15, and in none when 50 ms apart, so a person is unlikely to meet it. A wrong note
  from an earlier release is cleared by Take it back, and Undo restores it.

### What I tried

- 97 random puzzles from all four leagues, on the released page. A separate solver read each one's
  table and commentary, and found just one answer.
- About 20,000 presses in those puzzles, first at random and then by hints to full time. They
  included notes, ruling out, figures, Undo, Redo, Start again, reloads and 547 slips taken back.
  After each, a separate model checked both cells, the standings, every tick and cross, the kind of
  hint and the cup. Nothing differed, and nothing panicked.
- Setting every 94th puzzle down from 999999, 10,000 each with five teams and with six. None hung,
  panicked, kept its whole table or had fewer than two lines of commentary.
- Odd figures (+3, −3, 03, 1e1, 40 digits), the number pad, shifted digits, Caps Lock, two tabs, a
  save that's cut short, and full storage.
- Two slips planted in a copy, which passed every proof. One made Write it in ignore your note, and
  one made clashes ignore the surviving figures. The committed code is right in both.

I tried no other browser, no real touch screen and no screen reader.
