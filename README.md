# The Robot League Table

A logic puzzle in a web page. The scorekeeper of a robot soccer tournament fell over and leaked oil
on the final table. From the figures that survive and a few lines of commentary, you recover the
score of every match.

    stet run --watch    # serves it at http://127.0.0.1:8080 (needs Node 22.15 or later)
    stet test           # runs the tests, a few of them in Chromium
    stet prove          # proves the claims
    stet release        # writes the site to site/dist

It's written in Stet, whose pages are experimental. It has only been tried in Chromium.

## How to play

Pick a match in the grid, and note as much as you know: who won, or one side's goals. **Rule out**,
or a right click, crosses off something that can't be right. Each cell shows the goals that are left,
where a slash means "or", so 0/2/3 is 0, 2 or 3. Two digits type a score, but while Rule out is on,
each digit crosses off that many goals for the row's team.

Your standings recalculate as you go, and each clue gets a tick once it's certain, or a cross once
it can't hold. The referee's hints come in three stages: which clue to use, why, and the note
itself. If the grid has a mistake, the referee points that out instead, and **Take it back** returns
the match to the note that it had before your slip. **How to play** lists the keys.

You can also pencil figures into the damaged table, over a stain or under Lost and Diff. Pick a
space, and press a number below the table, or type one and press Enter. **Rub out** or Backspace
removes it, and the arrows move from space to space. Your figures are slanted and underlined. The
page ticks or crosses them, says which rows or columns clash, and says how much of the picked figure
is left to find.

There are leagues of three to six teams, each with numbered puzzles. A puzzle's address gives a
friend the same one, and your notes are saved in the browser. If it won't save them, the page says
so, and they last only while that puzzle is open.

Tabs with the same puzzle share one grid and its figures, and a change to those in one empties Undo
in the others. A tab that was asleep catches up at its next change, which is dropped for any match
or figure that has been written meanwhile.

## The rules

From the brief:

- A win is worth three points, and a draw one.
- Every pair of teams meets once, and both views of a match always agree.
- Total goals scored equal total goals conceded.
- The setter erases an entry only while each score can still be reached by an explained deduction.

Decided here, where the brief is silent:

- No team scores more than five in a match. The page says so, and deductions may rely on it.
- The damaged table is in alphabetical order, so its order is no clue. Something survives in each
  of its columns.
- A puzzle has from two to six lines of commentary, and every count in them is exact.
- The standings go by points, then goal difference, then goals scored. Teams that are level on all
  three share the cup.
- A **deduction** takes one total, such as a team's goals or the number of scoreless matches,
  subtracts the least and the most that the other matches can account for, and keeps the scores of
  one match that fit what's left. The total is either given, or worked out from a team's points,
  its goal difference, or the balance of the two columns of goals. There's no trial and error.

Decided by the owner:

- With Rule out on, a digit does what that number's button for the row's team does: it crosses the
  number off, brings it back, or does nothing if no score would be left. It's never part of a typed
  score. The other team's goals are reached from the match's other cell.
- A key that's held down acts once. Of the game's keys, only the arrows, Undo and Redo repeat.
- A cell shows exactly which outcomes are left, and which goals for each side. Three or more numbers
  with no gap are a range, as in 2+, ≤3 or 1..4. Any others are listed with slashes, as in 0/2 or
  0/1/3/4. "?" means that no more is known than the outcome implies.
- A hint's first stage names the clue that it marks and then explains: the team, column and figure
  of an entry, or what a line of commentary says. If a total has to be worked out, it names the team
  and what to work out, but not the result.
- /index.html does what / does, with or without a league and a number. Any other unknown address
  says that there's no such puzzle.
- An address never opens a puzzle other than the one that it names. If it gives a league that isn't
  exactly one of the four, or a number that isn't a whole number from 1 to 999999, it says that
  there's no such puzzle, and doesn't change where you left off. If it leaves out either, that's
  taken from where you left off, and anything else in the query is ignored.
- An outcome that clashes with the goals rubs out both sides' goals, and a hint that clashes replaces
  what was added to its match since you asked. Undo is the remedy.
- Start again doesn't ask first, and keeps the count of hints.
- With full storage, the warning is enough.
- That the setter finishes may stay tested rather than proved.
- No joke comes twice in a puzzle's commentary.
- An explanation quotes the match's note ("The grid shows that…") only if its conclusion needs it.
  A conclusion doesn't need the grid if it follows from the step's total, the limits that the
  explanation gives, and the small print.

Your own figures, as the owner asked:

- You can write a whole number over any stain, and in each row's Lost and Diff. A column runs from 0
  to the most that a team could reach in the league, and Diff goes as far below 0. Anything else is
  refused with the range, and the old figure stays. Surviving figures can't be changed.
- Your figures are never clues. They don't change the standings, a clue's tick or cross, or whether
  the puzzle is solved. Until you ask the referee or finish, nothing shown about them depends on the
  answer. Each gets a tick or a cross from the grid, as a clue does.
- A row clashes if no numbers in range for its empty spaces would make Won, Drew and Lost add up to
  its matches, Pts three per win and one per draw, and Diff equal For less Agst. For and Agst clash
  if both columns are full and their totals differ. A clashing figure is kept.
- Picking any figure but Diff says how much of it your standings have, and how much is still to
  find or is over.
- The referee points out the grid's mistakes first, and then wrong figures in reading order, one per
  hint. That hint never gives the right number, and goes once you change the figure. No step is
  offered while a figure is wrong, and otherwise the step is the same as without your figures.
- Writing in a step whose total was worked out also pencils that total in, over yours. One Undo
  takes back both.
- Undo, Redo, Start again, saving and tabs treat each figure as they treat a match. At full time
  every space shows its true figure and can't be changed, and Undo brings yours back.
- A step that's showing goes as soon as you write any figure, right or wrong, since going only for a
  wrong one would give the answer away. The exception is the figure that the step asks you to work
  out, which writing it in replaces.
- A typed figure is written at Enter, or when you leave its space, so 10 is never taken for a 1.
  If you leave by a press, it's written wherever you let go.
- A click, right click or tap acts on what was under it when you pressed. One that leaves a space
  finishes its figure first.
- A digit goes only to the cell or space that the page shows is taking it. A cell is picked whenever
  it gets the focus, by any means. The pad says "Type or pick" only while typing reaches its space,
  and otherwise "Pick".
- While a space has the focus, Undo and Redo are the only keys that can reach the grid.
- Full time has an Undo button while there's something to undo, since a phone has no keys.
- A refusal goes at the next change to the grid.

Taking back a slip, as the owner asked:

- When the referee points out a mistake in the grid, **Take it back** or the hint key returns that
  match to the note that it had before your slip, however you made it and from whichever cell.
- No other match changes, and no figure. Both of the match's cells agree afterwards, and the
  standings, ticks and crosses follow the note that it returned to.
- It's one change for Undo and Redo, and isn't counted as another hint.
- If you have either cell of that match picked, pointing out the mistake and taking it back leave
  the pick there. Otherwise, and for a step, the referee picks the cell that it marks.

Also decided by the owner:

- Your slip is the change that last turned the match's note from right to wrong. What you've written
  in that match since goes with it, right or wrong, so one press always ends the mistake. Each digit
  of a typed score is a change of its own, as it is for Undo.
- The note from before a slip is saved with the grid, so it outlasts a reload and is the same in
  every tab. A wrong note that Undo or Redo brings back still goes back to where it did. If an
  earlier release saved the wrong note, nothing is known of the one before, and the match is cleared.
- Any change to the grid ends a refusal, including Undo, a hint that's written in and a note from
  another tab. So does one that's made by the very click that finishes the figure.

Decided here, where the owner didn't say:

- A press that finishes a figure does what it would after Enter. So Undo, Start again and Rub out
  aren't greyed while you're typing one, and if the figure ends a hint, the referee's button gives a
  new one.
- An address may write 7 as 007. If it gives a league or a number twice, both have to be valid, and
  the first counts.

## Limits

- A browser that's killed can lose the last minute's notes.
- An unfinished figure is lost at a reload or Back, and finished by looking at another tab.
- Taking a choice back forgets what was crossed off in its row.
- A step stays if you rub out a figure and write the same one again.
- The letter keys need a Latin layout, and high contrast mode hides some notes and marks.

## What's proved

These are proved of the rules in site/src/rules, for every input. They share three gaps:

- No proof covers the words or the page, which includes the keys, Undo, saving, and what the page
  passes to the rules.
- The proofs take a few definitions as given: what counts as a win, a clean sheet and so on, each
  column's range, and which figure a space shows.
- They don't rule out a panic.

**The grid**

- The schedule has each pair of teams exactly once.
- A match's two cells hold the same note, seen from opposite sides. Writing in one match changes no
  other, and no match is ever left without a possible score.
- An outcome or a number of goals that you choose always stands. If it fits your note, it removes
  just the scores that disagree with it. Choosing one side's goals never rubs out the other's.
- Adding a hint to your note keeps just the scores that both allow, or the hint's if the two clash.
  That **Write it in** does this to the hint's match, and to no other, is only tested.
- A puzzle counts as solved exactly when every cell allows the answer's score and no other.
- A clue is ticked exactly when it's true however the grid is finished, and crossed exactly when no
  way of finishing makes it true. A full grid that isn't the answer has a clue to cross.

**The standings**

- In any tournament's table, and in your standings however little is filled in, goals scored equal
  goals conceded, and points are three for each win and one for each draw.
- Each team has one row, which adds up the outcomes and the goals that your grid is sure of. Once
  the puzzle is solved, those are the true figures.
- The rows go by points, goal difference and goals, and the cup goes to those with nobody ahead.

**Your figures**

- A figure is taken exactly when it's in its column's range and nothing survives in its space.
  Writing it or rubbing it out changes no other. Every range has room for the true figure.
- A row clashes exactly when no numbers in range for its empty spaces would make it add up.
- For and Agst clash exactly when both are full and their totals differ. The totals given are right.
- True figures never clash.
- When you ask, a figure is called wrong only if it is, the grid has no mistakes, and no figure
  before it is wrong. Until full time, that hint lasts just as long as the figure is unchanged.
- When you ask, a step is offered only if no figure is wrong, and it's chosen from the clues and the
  grid alone. It goes when you write any figure but the one that it asks you to work out.
- A total that a step worked out is true, and is never refused. Writing the step in puts it in its
  own space, and changes no other figure.

**Puzzles**

- A puzzle's clues are true of its answer, and deductions lead from an empty grid to every score.
  This holds because it's checked on every call: the setter runs the deductions before it accepts a
  puzzle, and again before each erasure.
- No other set of scores fits a puzzle's clues, given that no team scores more than five in a match.
- A puzzle has its league's number of teams, and keeps to the league's limit on commentary.
- Every surviving figure has a place in the table, and one survives in each column but Lost and Diff.
- The commentary names only teams that played. What it says of a match or of the whole tournament
  doesn't depend on which team is named first.

**Deductions and hints**

- No deduction ever rules out results that fit the table, the commentary and the notes so far.
- A deduction starts from a clue, or from a total that's rightly worked out from the clues and the
  grid. It finds what that total's other matches leave for this one, and keeps just the outcomes and
  goals that fit.
- A deduction rules out at least one score, and lets none back in. So the search for deductions,
  for a hint and for the walkthrough always ends.
- From any grid, with any partial notes and figures, there's a hint until the puzzle is solved.
- A hint never leads away from the answer. It calls a note a mistake only if it is one, and offers
  a step only if the grid has no mistakes when you ask.
- A hint about a mistake goes when you change that note. A step goes when it has nothing left to
  add, when another match changes, or when you let a score back into its match.
- The walkthrough is an unbroken chain of deductions, from an empty grid to the answer.

**Taking back a slip**

- It changes no other match and no figure, and the match's two cells agree afterwards.
- It leaves no mistake in that match, whatever was saved.
- The match returns to exactly the note that it had when it was last right, however much you've
  written since. This doesn't cover a wrong note that Undo or Redo brought back, or that an earlier
  release saved. Their rules are under "The rules", and are only tested.
- Whether a hint stays on show doesn't depend on which of your changes were slips.

**A tab that has missed another's saves**

- Its change leaves alone each match and figure that has changed meanwhile, and takes effect in the
  rest. A match that's left alone keeps its note from before a slip.

## What's only tested

- That the setter finishes, that it erases anything, and that it writes at least two lines of
  commentary. It retries at random, and a six-team puzzle takes about a tenth of a second on average.
  A run by hand set every three-team and four-team puzzle, the first 50,000 with five teams and the
  first 20,000 with six. None hung, panicked, kept its whole table or had fewer than two lines.
- That a league and a number keep their puzzle. Twenty of each league are pinned, with their scores,
  entries and commentary.
- What each stat counts, such as a win or a clean sheet. A test tries each on all 36 scores.
- That a clash counts the surviving figures as well as yours.
- That the words are true. The tests have a reader, which shares no code with what writes them.
  - It reads every kind of fact, with totals up to 25, and every possible note back from its words.
  - For walkthroughs and half-filled grids in every league, it checks each sentence of an
    explanation against the clues and the grid, and that the conclusion follows. It also checks that
    the first stage names the clue that's marked and explained, and says no more, and that the grid
    is quoted just when the conclusion needs it.
  - It reads the cell of every possible note, and finds just the outcomes and goals that are left.
  - Grammar, the small print and the help's rules are compared with text that was written by hand.
- That no joke is told twice.
- That a column's range goes no further than a team could, and what's said to be left of a figure.
- That your figures are never clues. The rules for the standings, the ticks and full time aren't
  given them, and those for clashes and for keeping a hint aren't given the answer. A test fills in
  one puzzle with every space written in, and compares it with one that has no figures.
- That hints alone finish from whatever figures you've written, in every league.
- That taking back a slip is one change and no further hint, and that the standings, ticks and
  crosses on the page follow it. A test also compares the rule with a full history of random changes.
- That a hint marks the right clues, and that it picks an easy step.
- All of the page itself: what it draws, the keys, the focus, undo, addresses, saving and narrow
  screens. In each league, the clues and the referee's words are read back from the page. Each key is
  tried held down, and the fullest cells and widest figures are measured at widths from 360 pixels.
  Figures are written by keyboard, by mouse and by touch. No real screen reader has been tried.
- That presses, digits and links go where they're aimed. In Chromium, clicks, right clicks and taps
  that finish a figure are compared with the same after Enter, in each layout. A digit is typed after
  every pair of twelve ways to move the focus, and addresses are tried with each part damaged or left
  out. A right click that lands on release, as on Windows, and a drag out of the window were only
  tried by hand. A long press on a touch screen hasn't been tried.
- That two tabs keep each other's notes and figures. Each kind of press is tried in a tab that has
  missed another's saves. Browsers have no lock on their storage, so one of two saves within a few
  milliseconds can still be lost.
- That a saved grid, its slips and saved figures keep their meaning. All are pinned in saving.tests,
  as is a grid from before there were figures.

As a second opinion on the proofs, a test tries all 46,656 three-team tournaments against a few
puzzles, and finds only the answer. Another follows hints to the end from partial notes.

## The code

| In site/src | What it has |
|-|-|
| rules/ | Scores, notes, slips, figures, facts, deductions, hints and the setter. It has no vars or views. |
| rules/proofs/ | Lemmas that the rules' claims rest on |
| words/ | The sentences for facts, notes and explanations. New wording has to be taught to reader.tests or auditor.tests. |
| game.stet, pen.stet, keys.stet, shelf.stet | The state of a puzzle, the figure that's being typed, the keyboard, and which puzzle is open |
| views/ | The parts of the page, each with its own styles |

A puzzle is set afresh from its league and number. So a change to the setter or to the deductions
can change the puzzles behind saved grids and shared links. The pins in setter.tests are there to
notice that.

A page test only has a layout once it's in Chromium, and `resize` alone doesn't send it there. So a
test of where a press lands starts with `open_window`, from playing.tests.

The page uses Stet's look, icons, dialog, shortcuts and undo, and extra/data_table for both league
tables. The grid of results is a plain table. extra/data_table's grid edits the fields of records
as text, but here two cells share one match, the diagonal has to be skipped, and a cell holds
several marks. The damaged table doesn't use that grid either. It checks an edit by the row's type,
but a figure's range depends on the league, and its editors need typing or a list to be opened,
where a mouse or a finger should write with one press. The leagues are links and not widgets/tabs,
since each goes to its own address.
