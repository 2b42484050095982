import calls { CallError }
import router
import ./editor { editor }
import ./game { game }
import ./keys { keyboard }
import ./pencil { pencil }
import ./referee { referee }
import ./shelf { PuzzleId, Request }
import ./views/commentary { Commentary }
import ./views/editor as editor_view { Editor }
import ./views/full_time { FullTime }
import ./views/grid { Grid }
import ./views/live_table { LiveTable }
import ./views/masthead { Masthead }
import ./views/pitch { Pitch }
import ./views/printout { Printout }
import ./views/referee as referee_view { Referee }

// A puzzle is set from its league and number, so its address is all that a friend needs.
// The query is read here, since a screen's parameter that's damaged would pass for one left out.
view Home() at "/" {
  if shelf.request_in(router.shown_url()) is some(request) {
    <Requested request={request}/>
  } else {
    <NoSuchPuzzle/>
  }
}

view Requested(request: Request) {
  live bookmarked = shelf.latest_in(request.league else shelf.latest_league())
  live id = PuzzleId { ..@bookmarked, number: request.number else @bookmarked.number }

  task keep_place {
    restart on @id

    if request.league is none or request.number is none { router.replace(@id.address()) }
    shelf.bookmark(@id)
  }

  <title>"{@id.league.title} {@id.number} · The Robot League Table"</title>
  <PuzzlePage id={@id} key={@id}/>
}

// The page's own file is another name for "/".
view IndexFile() at "/index.html" {
  task go_home { router.replace(router.with_current_query("/")) }

  <title>"The Robot League Table"</title>
}

// The game has the player's work. The editor, the pencil and the referee each change it in their
// own way.
view PuzzlePage(id: PuzzleId) {
  live current = game(id, on.change: @hints.drop_stale_hint())
  live notes = editor(@current)
  live writer = pencil(@current)
  live hints = referee(@current, @notes)
  live keys = keyboard(@current, @notes, @writer, @hints)

  <div
    role="presentation"
    on.keydown={@keys.press(event)}
    on.click={@keys.interrupt()}
    on.contextmenu={@keys.interrupt()}
  >
    <Masthead id={id}/>
    <Pitch game={@current}/>
    <main class="desk">
      <div class="evidence">
        <Printout
          game={@current}
          pencil={@writer}
          referee={@hints}
          on.keydown={@keys.press_in_table(event)}
        />
        <Commentary game={@current} referee={@hints}/>
      </div>
      <div class="play">
        <Grid
          game={@current}
          editor={@notes}
          referee={@hints}
          can_start_again={@writer.can_start_again}
        />
        if @current.is_solved {
          <FullTime game={@current} id={id}/>
        } else {
          <Editor game={@current} editor={@notes} can_undo={@writer.can_undo}/>
        }
      </div>
      <div class="progress">
        if not @current.is_solved { <Referee game={@current} referee={@hints}/> }
        <LiveTable game={@current}/>
      </div>
    </main>
  </div>
}

view Lost(_error: CallError) at else { <NoSuchPuzzle/> }

view NoSuchPuzzle() {
  <title>"The Robot League Table"</title>
  <main class="flow narrow">
    <h1>"There's no such puzzle"</h1>
    <p><a href="/">"Back to the league"</a></p>
  </main>
}
