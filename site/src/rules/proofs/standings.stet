// Lemmas on what a sheet is sure of.
part of standings

proof fn sure_from_both_sides(sheet: Sheet, pairing: Pairing) {
  claim sheet.at(pairing.flipped()).sure(:scored) == sheet.at(pairing).sure(:conceded)
  claim sheet.at(pairing.flipped()).sure(:conceded) == sheet.at(pairing).sure(:scored)

  both_views_agree(sheet, pairing)
  both_views_agree(sheet, pairing.flipped())
  scored_is_conceded(sheet.at(pairing), sheet.at(pairing.flipped()))
  scored_is_conceded(sheet.at(pairing.flipped()), sheet.at(pairing))
}

proof fn scored_is_conceded(ours: Note, theirs: Note) {
  require ours.is_possible() and theirs.is_possible()
  require every score: Score { ours.allows(score) == theirs.allows(score.flipped()) }
  require every score: Score { theirs.allows(score) == ours.allows(score.flipped()) }
  claim ours.sure(:scored) == theirs.sure(:conceded)

  // Each end of one span is reached by a score whose mirror image is in the other.
  spec (scored, conceded) = (ours.span(:scored), theirs.span(:conceded))
  prove every score: Score {
    if ours.allows(score) { conceded.low <= score.scored <= conceded.high }
  }

  prove every score: Score {
    if theirs.allows(score) { scored.low <= score.conceded <= scored.high }
  }

  // So the spans are the same. The prover only just finds this by itself.
  prove scored.low == conceded.low and scored.high == conceded.high
}

proof fn true_figures(sheet: Sheet, answer: Results, matches: [Pairing]) {
  require every it in matches { sheet.at(it).is_only(answer.at(it)) }
  claim matches.count(it => is_sure_of(sheet.at(it), :win))
    == matches.sum(it => Stat.won.of(answer.at(it)))
  claim matches.count(it => is_sure_of(sheet.at(it), :draw))
    == matches.sum(it => Stat.drawn.of(answer.at(it)))
  claim matches.count(it => is_sure_of(sheet.at(it), :loss))
    == matches.sum(it => Stat.lost.of(answer.at(it)))
  claim matches.sum(it => Int(sheet.at(it).sure(:scored) else 0))
    == matches.sum(it => Stat.scored.of(answer.at(it)))
  claim matches.sum(it => Int(sheet.at(it).sure(:conceded) else 0))
    == matches.sum(it => Stat.conceded.of(answer.at(it)))

  prove every it in matches { sheet.at(it).sure(:scored) == answer.at(it).scored }
  prove every it in matches { sheet.at(it).sure(:conceded) == answer.at(it).conceded }
  prove every it in matches {
    every outcome: Outcome {
      is_sure_of(sheet.at(it), outcome) == (answer.at(it).outcome() == outcome)
    }
  }
}
