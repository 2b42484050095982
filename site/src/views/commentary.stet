// The commentator's few lines.
import icons { Icon }
import ../game { game }
import ../referee { referee }
import ../words/facts { remark }
import ./verdict { VerdictMark }

pub view Commentary(game: game, referee: referee) {
  <section class="commentary" aria-labelledby="commentary-title">
    <h2 id="commentary-title">"From the commentary box"</h2>
    <ul>
      for i, fact in game.evidence.commentary key i {
        verdict = game.verdict(fact)
        <li class={verdict.name} class.cited={referee.is_cited(fact)}>
          <Icon name={icons.mic_vocal}/>
          <q>{remark(fact, game.evidence.commentary[..i])}</q>
          <VerdictMark verdict={verdict}/>
        </li>
      }
    </ul>
  </section>
}
