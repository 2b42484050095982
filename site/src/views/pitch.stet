// The scene above the puzzle. Each team's robot gets up as its scores are filled in.
import ../game { game }
import ../rules/schedule { Team, matches_of, teams }
import ../words/names { counted }
import ./robots { Player, Scorekeeper }

const spacing = 112
const goal_room = 110

pub view Pitch(game: game) {
  // The scorekeeper takes one more place, after the teams.
  live width = (game.team_count + 1) * spacing
  live standing = teams(game.team_count).count(team => fallen(game, team) == 0.0)

  <div class="stadium">
    <svg
      viewBox="0 -104 {@width} 120"
      role="img"
      aria-label="{counted(@standing, "team is", "teams are")} back up"
    >
      <Ground middle={@width / 2}/>
      <Goal x={-goal_room} facing={1}/>
      <Goal x={@width + goal_room} facing={-1}/>
      for team in teams(game.team_count) {
        <g transform="translate({team * spacing + spacing / 2} {team % 2 * 5})">
          <Player team={team} fallen={fallen(game, team)} is_champion={game.champions.has(team)}/>
        </g>
      }
      <g transform="translate({@width - spacing / 2} 3)"><Scorekeeper is_up={game.is_solved}/></g>
      <Ball x={@width + 34}/>
    </svg>
  </div>
}

// This goes by the scores that are filled in, right or wrong, so it gives nothing away.
fn fallen(game: game, team: Team) -> F64 {
  matches = matches_of(team, game.team_count)
  F64(matches.count(pairing => game.sheet.at(pairing).score() is none)) / F64(matches.size)
}

// It runs far past the view box on both sides, to fill a window of any width.
view Ground(middle: Int) {
  <defs>
    <pattern id="crowd" width="66" height="26" y="-4" patternUnits="userSpaceOnUse">
      for seat in 0..6 {
        <g transform="translate({seat % 3 * 22 + seat / 3 * 11} {seat / 3 * 13})">
          <rect class="fan team-{seat}" x="1" y="3" width="9" height="8" rx="2.5"/>
          <path class="fan-eyes" d="M3.5 7h.01M7.5 7h.01"/>
        </g>
      }
    </pattern>
    <pattern
      id="turf"
      width="140"
      height="10"
      patternUnits="userSpaceOnUse"
      patternTransform="skewX(-20)"
    >
      <rect class="grass" width="140" height="10"/>
      <rect class="mown" width="70" height="10"/>
    </pattern>
  </defs>
  <g transform="translate({middle} 0)">
    <rect x="-2500" y="-95" width="5000" height="52" fill="url(#crowd)"/>
    <rect class="hoarding" x="-2500" y="-41" width="5000" height="12"/>
    <rect x="-2500" y="-29" width="5000" height="90" fill="url(#turf)"/>
    <path class="chalk" d="M-2500-23h5000M0-23v90"/>
    <ellipse class="chalk" cy="3" rx="84" ry="15"/>
  </g>
}

view Goal(x: Int, facing: Int) {
  <g transform="translate({x} 0) scale({facing} 1)">
    <path class="net" d="M14-76-26-66-38-14-58 10-44-52-6-62z"/>
    <path
      class="mesh"
      d="M-6-62-44-52M-6-44-48-37M-6-26-51-21M-6-8-55-5M-19-59-23 10M-32-55-41 10"
    />
    <path class="posts" d="M14-16v-60L-6-62V10"/>
  </g>
}

view Ball(x: Int) {
  <g transform="translate({x} -3)">
    <circle class="ball" r="9"/>
    <path
      class="patches"
      d="M0-4l4 3-1.5 4.5h-5L-4-1zM-3-8.5h6L0-6zM8.7-2 8 4 6.2 1zM-8.7-2-8 4-6.2 1z"
    />
  </g>
}
