// The commentator's few lines.
import icons { Icon }
import ../rules/evidence { Evidence }
import ../words/facts { remark }

pub view Commentary(evidence: Evidence) {
  <section class="commentary" aria-labelledby="commentary-title">
    <h2 id="commentary-title">"From the commentary box"</h2>
    <ul>
      for i, fact in evidence.commentary key i {
        <li><Icon name={icons.mic_vocal}/><q>{remark(fact)}</q></li>
      }
    </ul>
  </section>
}
