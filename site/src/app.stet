import ./rules/setter { set_puzzle }
import ./views/commentary { Commentary }
import ./views/printout { Printout }

view Page() {
  live puzzle = set_puzzle(:county, 1)

  <header class="masthead">
    <hgroup>
      <h1>"The Robot League Table"</h1>
      <p>"The scorekeeper fell over, and so did everyone else. Can you recover every score?"</p>
    </hgroup>
  </header>
  <main class="desk">
    <div class="evidence">
      <Printout evidence={@puzzle.evidence}/>
      <Commentary evidence={@puzzle.evidence}/>
    </div>
  </main>
}
