// The title, and the links to other leagues and puzzles.
import icons { Icon }
import ../rules/league { League }
import ../shelf { PuzzleId }

pub view Masthead(id: PuzzleId) {
  <header class="masthead">
    <hgroup>
      <h1>"The Robot League Table"</h1>
      <p>"The scorekeeper fell over, and so did everyone else. Can you recover every score?"</p>
    </hgroup>
    <nav aria-label="Puzzles">
      <div class="leagues">
        for league in League.all {
          <a
            href={shelf.latest_in(league).address()}
            aria-label={league.title}
            aria-current={if league == id.league { "page" }}
          >
            <span class="league-title">{league.title}</span>
            <small>"{league.team_count} teams"</small>
          </a>
        }
      </div>
      <div class="pager">
        <Neighbor id={id.plus(-1)} label="Previous puzzle" icon={icons.chevron_left}/>
        <span>"No. {id.number}"</span>
        <Neighbor id={id.plus(1)} label="Next puzzle" icon={icons.chevron_right}/>
      </div>
    </nav>
  </header>
}

view Neighbor(id: PuzzleId?, label: Str, icon: icons.Drawing) {
  if id is some(puzzle) {
    <a href={puzzle.address()} aria-label={label}><Icon name={icon}/></a>
  } else {
    <span class="no-link"><Icon name={icon}/></span>
  }
}
