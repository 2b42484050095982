// How a team is shown wherever it's named.
import ../rules/schedule { Team }
import ../words/names { team_name }

pub view Crest(team: Team) {
  <svg class="crest team-{team}" viewBox="0 0 20 22" aria-hidden="true">
    <path d="M1 1h18v10c0 5-4 8-9 10C5 19 1 16 1 11z"/>
    <path class="emblem" d={emblem(team)}/>
  </svg>
}

pub view TeamLabel(team: Team) {
  <span class="team-label">
    <Crest team={team}/><span class="team-name">{team_name(team)}</span>
  </span>
}

// Each team has a shape as well as a color, for players who can't tell the colors apart.
pub table emblem(team: Team) -> Str {
  0    => "M4 5.5h3v3h6v-3h3v8h-3v-3H7v3H4z"
  1    => "M12 3l-7 8h4l-1 6 7-8h-4z"
  2    => "M8.5 4h3v2l2-1 1.5 2.5L13.5 9.5l1.5 2L13.5 14l-2-1v2h-3v-2l-2 1L5 11.5l1.5-2L5 7.5 6.5 5l2 1z"
  3    => "M5 5l7 4.5V5h2.5v10H12v-4.5L5 15z"
  4    => "M6 4h8v5h-2.5v3.5H13V16H7v-3.5h1.5V9H6z"
  else => "M10 3.5l5 6.5-5 6.5L5 10z"
}
