// The tick or the cross beside a clue.
import icons { Icon }
import ../rules/ticks { Verdict }

pub view VerdictMark(verdict: Verdict) {
  match verdict {
    :open => {}
    :met => <span class="verdict met" role="img" aria-label="met"><Icon name={icons.check}/></span>
    :broken => <span class="verdict broken" role="img" aria-label="broken">
      <Icon name={icons.x}/>
    </span>
  }
}
