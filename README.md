# The Robot League Table

This is a logic puzzle in a web page. The scorekeeper of a robot soccer tournament fell over and
leaked oil on the final table. From the figures that survive and a few lines of commentary, you
recover the score of every match. There are four leagues, of three to six teams, and each has
999,999 numbered puzzles.

## Run it and play

The page is written in Stet, and needs Node 22.15 or later. Run this in the project's folder:

    stet run --watch

Then open County League 1, at <http://127.0.0.1:8080/?league=county&number=1>. These are its clues,
with a dot for each oil stain. Lost and Diff are always blank, and are there for you to fill in.

    Team    Won  Drew  Lost  For  Agst  Diff  Pts
    Axles    .    .           2    7           .
    Bolts    .    .           2    2           4
    Cogs     3    .           9    1           .
    Diodes   1    1           .    5           .

    There was just one scoreless match. I may have powered down.
    The Bolts kept exactly two clean sheets. Lying across the goal does work.

The Cogs played three matches and won three, so they beat the Axles. In the grid of results, click
the cell in the Cogs' row and the Axles' column, and press **Cogs won**. That cell now shows
"won ?–?", and the match's other cell shows "lost ?–?". Your standings put the Cogs on top with one
win and three points. Note their other two wins, and the 3 in the table gets a tick.

Go on noting as much as you know of each match, which may be who won or one side's goals. **Rule
out**, or a right click, crosses off something that can't be right. You can also pencil a figure
into the table: pick a space, and press a number below the table or type one. If you're stuck, ask
the referee for a hint. **How to play** lists the keys. It's full time once every score is right.

## The rules

### What must always hold

- Every pair of teams meets once, and both views of a match always agree.
- A win is worth three points, and a draw one. Total goals scored equal total goals conceded.
- No team scores more than five in a match. The page says so, and deductions may rely on it.
- The setter erases an entry only while each score can still be reached by an explained deduction.
- A league and a number always give the same puzzle, and no address opens one that it doesn't name.
- Your figures are never clues. They don't change the standings, a clue's tick or cross, or whether
  the puzzle is solved. Until you ask the referee or finish, nothing shown about them depends on the
  answer.

### Puzzles

- The damaged table is in alphabetical order, so its order is no clue. Something survives in each
  column but Lost and Diff.
- A puzzle has from two to six lines of commentary. Every count is exact, and no joke comes twice.
- A deduction takes one total, such as a team's goals, and subtracts the least and the most that the
  other matches can account for. It keeps the scores of one match that fit what's left, with no
  trial and error. The total is given, or is worked out from a team's points, its goal difference or
  the balance of the two columns of goals.

### Notes and standings

- A cell shows exactly which outcomes are left, and which goals for each side. Three or more numbers
  with no gap are a range, as in 2+, ≤3 or 1..4, and any others are listed with slashes, so 0/2/3
  is 0, 2 or 3. A "?" means that no more is known than the outcome implies.
- Pressing a choice again takes it back. An outcome that clashes with the goals rubs out both sides'
  goals, but choosing one side's goals never rubs out the other's.
- A clue or a figure gets a tick once the grid is sure to meet it, and a cross once it can't.
- The standings go by points, then goal difference, then goals scored. Teams that are level on all
  three share the cup.

### Your figures

- You can write a whole number over any stain, and under Lost and Diff, but you can't change a
  surviving figure. Yours are slanted and underlined, and **Rub out** or Backspace removes one.
- A column runs from 0 to the most that a team could reach, and Diff goes as far below 0. Anything
  else is refused with the range, and the old figure stays.
- Any change to the grid ends a refusal. That includes Undo, a hint, a note from another tab, and
  the very click that finished the figure.
- A row clashes if no numbers in range for its empty spaces would make Won, Drew and Lost add up to
  its matches, Pts fit its wins and draws, and Diff equal For less Agst. For and Agst clash if both
  columns are full and their totals differ. The page says what clashes, and keeps the figures.
- Picking any figure but Diff says how much of it your standings have, and how much is still to find
  or is over.
- At full time every space shows its true figure and can't be changed, and Undo brings yours back.

### Keys, presses and the focus

- Two digits type a score. With Rule out on, a digit instead crosses off that many goals for the
  row's team or brings them back, and does nothing if no score would be left. The other team's goals
  are reached from the match's other cell.
- A key that's held down acts once. Of the game's keys, only the arrows, Undo and Redo repeat.
- A digit goes only to the cell or space that the page shows is taking it. A cell is picked whenever
  it gets the focus. The pad says "Type or pick" only while typing reaches its space.
- While a space has the focus, the arrows move from space to space, and Undo and Redo are the only
  keys that reach the grid.
- A typed figure is written at Enter or when you leave its space, so 10 is never taken for a 1.
- A click, right click or tap acts on what was under it when you pressed. One that leaves a space
  finishes its figure wherever you let go, and then does what it would after Enter. So Undo, Start
  again and Rub out aren't greyed while you type, and if the figure ends a hint, the referee's
  button gives a new one.

### Hints

- The referee points out mistakes in the grid first, and then wrong figures in reading order, one
  per hint. Only then does it offer a step, which is the same as it would be without your figures.
- A hint about a wrong figure never gives the right number, and goes once you change the figure.
- A step has three stages: which clue to use, why, and the note itself. The first marks and names
  the entry or the line of commentary, or says which team's total to work out without giving it.
- An explanation quotes the grid only if its conclusion doesn't follow from the step's total, the
  limits that it gives, and the small print.
- Writing a step in keeps what you've added to its match since you asked, unless the two clash. It
  also pencils in a total that it worked out, over yours, and one Undo takes back both.
- A step goes as soon as you write any figure, since going only for a wrong one would give the
  answer away. The exception is the figure that it asks you to work out.
- The referee picks the cell that it marks. For a mistake, it leaves the pick alone if that's in
  either cell of the match.

### Taking back a slip

- Your slip is the change that last turned a match's note from right to wrong. Each digit of a typed
  score is a change of its own, as it is for Undo.
- When the referee points out a mistake, **Take it back** or the hint key returns that match to its
  note from before the slip. All that you've written in it since goes too, so one press always ends
  the mistake. No other match changes, and no figure.
- That's one change for Undo and Redo, and isn't counted as another hint.
- A wrong note that Undo or Redo brings back still goes back to where it did. One that was saved
  before slips were remembered is cleared.

### Undo, saving and tabs

- Undo, Redo, Start again, saving and tabs treat each figure as they treat a match. Start again
  doesn't ask first, and keeps the count of hints.
- Full time has an Undo button while there's something to undo, since a phone has no keys.
- The browser saves each puzzle's grid, figures and slips. If it won't, the page says so, and they
  last only while that puzzle is open.
- Tabs with the same puzzle share all three, and a change to the grid or a figure in one empties
  Undo in the others. A tab that was asleep catches up at its next change, which is dropped for any
  match or figure that has been written meanwhile.

### Addresses

- An address gives a league and a number. If it leaves out either, that's taken from where you left
  off, and anything else in the query is ignored. /index.html does what / does.
- A league has to be exactly garage, county, national or world, and a number has to be a whole
  number from 1 to 999999, though 7 may be written 007. If either is given twice, both have to be
  valid, and the first counts.
- Any other address says that there's no such puzzle, and doesn't change where you left off.

## Limits

- Stet's pages are experimental, and this one has only been tried in Chromium.
- A browser that's killed can lose the last minute's notes, and if two tabs save within a few
  milliseconds, one save can be lost.
- An unfinished figure is lost at a reload or Back, and finished by looking at another tab.
- Taking a choice back forgets what was crossed off in its row.
- A step stays if you rub out a figure and write the same one again.
- The letter keys need a Latin layout, and high contrast mode hides some notes and marks.

## What's proved

`stet prove` proves these of the code in site/src/rules, for every input. No proof covers the words
or the page, or rules out a panic. The proofs take as given what counts as a win, a clean sheet and
so on, each column's range, and which figure a space shows.

- **Puzzles are fair.** The clues are true, and deductions lead from an empty grid to every score,
  which the setter checks on every call. No other scores of up to five a side fit the clues. A
  puzzle keeps to its league's teams and its limit on commentary, and something survives in each
  printed column. A line about a match or the tournament is true whichever team is named first.
- **The grid is consistent.** Each pair of teams meets once, and a match's two cells agree. Writing
  in one match changes no other, and never leaves it without a possible score. A choice always
  stands, and if it fits your note, it removes just the scores that disagree with it.
- **Ticks and crosses are exact.** A clue is ticked exactly when it's true however the grid is
  finished, and crossed exactly when no way of finishing makes it true. A puzzle is solved exactly
  when every cell allows only the answer, and any other full grid has a clue to cross.
- **The standings add up** what your grid is sure of, and are the true ones at full time. Goals
  scored equal goals conceded, points are three for a win and one for a draw, and the order and the
  cup follow the rule above.
- **Figures are judged rightly.** One is taken exactly when it's in range and nothing survives in
  its space, and writing it changes no other. Clashes are found exactly as the rule above says. A
  true figure is always in range, and true figures never clash.
- **Hints never mislead.** There's a hint until the puzzle is solved, and the search for it ends.
  When you ask, a note or a figure is called wrong only if it is, and a step is offered only if none
  is. A step follows from the clues and the grid, rules out at least one score, and keeps the true
  one. A total that it works out is true, and is pencilled into its own space. The referee's working
  leads from an empty grid to the answer.
- **Hints don't go stale.** One about a note or a figure no longer applies once you change that. A
  step no longer applies once it has nothing to add, another match changes, a score is let back into
  its match, or you write a figure that it didn't ask for. None of this depends on your slips.
- **Taking back a slip** leaves no mistake in its match, and changes no other match and no figure.
  The match returns to the note that it had when it was last right. That last part is only tested
  for a wrong note that Undo, Redo or an older save brought back.
- **A tab that missed another's saves** leaves alone each match, with its slip, and each figure that
  has changed meanwhile. Its change takes effect in the rest.

## What's only tested

`stet test` runs the tests, a few of them in Chromium.

- **The page** is only tested. That covers what it draws, the keys, the focus, Undo, addresses,
  saving, tabs, narrow screens, and what it passes to the rules. Saves from earlier releases are
  pinned as text. A right click on Windows and a drag out of the window were only tried by hand, and
  a real touch screen, a long press and a screen reader haven't been tried.
- **The words** are read back by a reader that shares no code with what writes them. It checks every
  kind of fact and every possible note. For sample puzzles in each league, it checks that each
  sentence of an explanation is true, and that the conclusion follows.
- **The setter** retries at random, so it isn't proved to finish, to erase anything or to write two
  lines of commentary. A run by hand found no such fault in any puzzle with three or four teams, the
  first 50,000 with five, or the first 20,000 with six. Twenty puzzles of each league are pinned.
- **Some rules** have tests and no proof. They are what each stat counts, that a range goes no
  further than a team could, that a clash counts the surviving figures, what's left of a figure, and
  that your figures are never clues. So are that a hint marks the right clues and picks an easy
  step, and that **Write it in** adds its note to the right match and no other.

## The code

Everything below is in site/src. The tests of the rules and the words are beside their files.

| File | What it has |
|-|-|
| app.stet, shelf.stet | The page's layout, and which puzzle an address opens |
| game.stet | One puzzle, the player's work, what follows from it, and Undo |
| saving.stet | Saving that work, and hearing of other tabs' saves |
| editor.stet | The picked match, and changes to its note |
| pencil.stet, leaving.stet | The figure that's being typed, and when its space has been left |
| referee.stet | The hint that's on show, its stages, and when it goes |
| keys.stet, ids.stet | The keyboard, and the ids that the focus is sent to |
| views/ | The parts of the page, each with its own styles |
| words/ | The sentences for facts, notes, figures and explanations |
| rules/ | The rules and their claims, with no vars or views |
| rules/proofs/ | The lemmas that those claims rest on |

| Subject | Its files in rules/ |
|-|-|
| A tournament | league, schedule, score, results, stat, fact, columns |
| A puzzle | evidence, puzzle, setter |
| Deductions | premise, record, deduction |
| The player's work | note, marking, sheet, figures, slips, work |
| What follows from it | standings, ticks, clash, solved |
| Hints | hint, next_hint, easy_step, writing_in, walkthrough |

The page's tests are filed by subject, and playing.tests has the steps that they share.

| Subject | Its tests |
|-|-|
| Notes | views/editor.tests, views/grid.tests |
| Standings, ticks and Undo | game.tests |
| Figures | pencil.tests, views/pad.tests, views/printout.tests |
| Keys in the grid | keys.tests |
| The focus and the pick | focus.tests |
| Presses that finish a figure | leaving.tests |
| Hints and slips | views/referee.tests, taking_back.tests |
| Saves, and two tabs | saving.tests, tabs.tests |
| Addresses | addresses.tests |

A puzzle is set afresh from its league and number. So a change to the setter or to the deductions
can change the puzzles behind saved grids and shared links, and the pins in rules/setter.tests are
there to notice that. `stet release` writes the site to site/dist.

The page uses Stet's look, icons, dialog, shortcuts and undo, and extra/data_table for both league
tables. It leaves out that table's editable grid, which edits a record's fields as text. Here two
cells share one match and hold several marks, and a figure has a range that depends on the league
and should take one press to write. The leagues are links and not widgets/tabs, since each has its
own address.
