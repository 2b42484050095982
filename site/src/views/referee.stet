// The referee gives a hint in stages: where to look, then why, and then the note itself.
import icons { Icon }
import ../game { game }
import ../referee { referee }
import ../rules/deduction { Deduction }
import ../rules/figures { Space }
import ../rules/schedule { Pairing }
import ../rules/sheet { Sheet }
import ../words/explanation { Explanation, explain, nudge }
import ../words/figures as words { space_name }
import ../words/names { match_name }
import ./help { Help }

pub view Referee(game: game, referee: referee) {
  <section
    class="referee"
    class.speaking={referee.advice is not none}
    aria-labelledby="referee-title"
  >
    <h2 id="referee-title">"The referee"</h2>
    <div class="advice" role="status">
      if referee.advice is some(advice) {
        match advice.hint {
          :mistake(pairing) => <Mistake pairing={pairing}/>
          :wrong_figure(space) => <WrongFigure space={space}/>
          :step(step) => <Step
            game={game}
            sheet={advice.work.sheet}
            step={step}
            is_explained={advice.is_explained}
          />
        }
      } else if game.sheet.is_complete(game.team_count) {
        <p>"Every score is in, but they don't fit. Look for the red crosses."</p>
      } else {
        <p>
          "Pick a match in the grid, and note who won or how many they scored. You never need to guess."
        </p>
      }
    </div>
    // One button serves every stage, so that it keeps the focus.
    <div class="row">
      <button class="primary" on.click={referee.take_hint()}>
        <Icon name={icons.lightbulb}/>{button_label(referee)}
      </button>
      <Help/>
    </div>
  </section>
}

fn button_label(referee: referee) -> Str {
  advice = referee.advice else return "Give me a hint"
  match advice.hint {
    :mistake(_) => "Take it back"
    :wrong_figure(_) => "Rub out that figure"
    :step(_) => if advice.is_explained { "Write it in" } else { "Explain" }
  }
}

view Mistake(pairing: Pairing) {
  <p>"Peep! Something that you've noted for " <b>{match_name(pairing)}</b> " isn't right."</p>
}

view WrongFigure(space: Space) {
  <p>"Peep! Your figure for the " <b>{space_name(space)}</b> " isn't right."</p>
}

view Step(game: game, sheet: Sheet, step: Deduction, is_explained: Bool) {
  if is_explained {
    <Reasoning explanation={explain(game.evidence, sheet, step)}/>
  } else {
    <p>{nudge(step)}</p>
  }
}

pub view Reasoning(explanation: Explanation) {
  for i, reason in explanation.reasons key i {
    <p>{reason}</p>
  }
  <p><b>{explanation.conclusion}</b></p>
}
