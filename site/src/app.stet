import ./game { game }
import ./views/commentary { Commentary }
import ./views/editor { Editor }
import ./views/grid { Grid }
import ./views/live_table { LiveTable }
import ./views/printout { Printout }
import ./views/referee { Referee }

view Page() {
  live current = game(:county, 1)

  <header class="masthead">
    <hgroup>
      <h1>"The Robot League Table"</h1>
      <p>"The scorekeeper fell over, and so did everyone else. Can you recover every score?"</p>
    </hgroup>
  </header>
  <main class="desk">
    <div class="evidence">
      <Printout game={@current}/>
      <Commentary game={@current}/>
    </div>
    <div class="play">
      <Grid game={@current}/>
      <Editor game={@current}/>
    </div>
    <div class="progress">
      <Referee game={@current}/>
      <LiveTable game={@current}/>
    </div>
  </main>
}
