# The Robot League Table

A logic puzzle in a web page. The scorekeeper of a robot soccer tournament fell over and leaked oil
on the final table. From the figures that survive and a few lines of commentary, you recover the
score of every match.

    stet run --watch    # serves it at http://127.0.0.1:8080 (needs Node 22.15 or later)
    stet test           # runs the tests, a few of them in Chromium
    stet prove          # proves the claims
    stet release        # writes the site to site/dist

It's written in Stet, whose pages are experimental. It has only been tried in Chromium.

## How to play

Pick a match in the grid, and note as much as you know: who won, or one side's goals. **Rule out**,
or a right click, crosses off something that can't be right. Your standings recalculate as you go,
and each clue gets a tick once it's certain, or a cross once it can't hold. The referee's hints come
in three stages: where to look, why, and the note itself. **How to play** lists the keys.

There are leagues of three to six teams, each with numbered puzzles. A puzzle's address gives a
friend the same one, and your notes are saved in the browser.

## The rules

From the brief:

- A win is worth three points, and a draw one.
- Every pair of teams meets once, and both views of a match always agree.
- Total goals scored equal total goals conceded.
- The setter erases an entry only while each score can still be reached by an explained deduction.

Decided here, where the brief is silent:

- No team scores more than five in a match. The page says so, and deductions may rely on it.
- The damaged table is in alphabetical order, so its order is no clue. Something survives in each
  of its columns.
- A puzzle has from two to six lines of commentary, and every count in them is exact.
- The standings go by points, then goal difference, then goals scored. Teams that are level on all
  three share the cup.
- A **deduction** takes one total, such as a team's goals or the number of scoreless matches,
  subtracts the least and the most that the other matches can account for, and keeps the scores of
  one match that fit what's left. The total is either given, or worked out from a team's points,
  its goal difference, or the balance of the two columns of goals. There's no trial and error.

## What's proved

These hold for every input, of the code in site/src/rules. They're about calls that return.

- The schedule has each pair of teams exactly once.
- A match's two cells hold the same note, seen from opposite sides. Writing in one match changes no
  other, and no match is ever left without a possible score.
- In any tournament's table, and in your standings however little is filled in, goals scored equal
  goals conceded, and points are three for each win and one for each draw.
- No deduction ever rules out results that fit the table, the commentary and the notes so far.
- A puzzle's clues are true of its answer, and deductions lead from an empty grid to every score.
  This holds because it's checked on every call: the setter runs the deductions before it accepts a
  puzzle, and again before each erasure.
- No other set of scores fits a puzzle's clues.
- A hint never leads away from the answer. It calls a note a mistake only if it is one, and offers
  a step only if the grid has no mistakes.
- A ticked clue is true, and a crossed one false, however the grid is finished.

## What's only tested

- That the setter finishes. It retries at random, and a six-team puzzle takes about a tenth of a
  second on average.
- What each stat counts, such as a win or a clean sheet. The proofs take those definitions as given.
- That a hint is on offer until the puzzle is solved, and that ticks and crosses do appear.
- That the words of the commentary and the explanations say what the facts and deductions do. They're
  compared with examples that were worked by hand.
- The figures in the standings and their order, and noticing that a puzzle is solved.
- All of the page itself: what it draws, the keys, undo, addresses, saving, two tabs at once, and
  narrow screens.

As a second opinion on the proofs, a test tries all 46,656 three-team tournaments against a few
puzzles, and finds only the answer.

## The code

| In site/src | What it has |
|-|-|
| rules/ | Scores, notes, facts, deductions, hints and the setter. It has no vars or views. |
| words/ | The sentences for facts, notes and explanations |
| game.stet, keys.stet, shelf.stet | The state of a puzzle, the keyboard, and which puzzle is open |
| views/ | The parts of the page, each with its own styles |

A puzzle is set afresh from its league and number. So a change to the setter or to the deductions
can change the puzzles behind saved grids and shared links. A test pins the first of each league.

The page uses Stet's look, icons, dialog, shortcuts and undo, and extra/data_table for both league
tables. The grid of results is a plain table. extra/data_table's grid edits the fields of records
as text, but here two cells share one match, the diagonal has to be skipped, and a cell holds
several marks. The leagues are links and not widgets/tabs, since each goes to its own address.
