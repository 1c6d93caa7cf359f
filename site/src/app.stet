import widgets/tooltips
import ./state/race
import ./views/bulletin { Bulletin }
import ./views/calendar { Calendar }
import ./views/chores { Chores }
import ./views/clearing { Clearing }
import ./views/lookout { Lookout }
import ./views/notebook { Notebook }
import ./views/replay { ReplayBar }
import ./views/roster { Roster }
import ./views/start_over { StartOver }
import ./views/sun_controls { SunControls }

view Page() {
  <main>
    <div class="field">
      <header class="masthead"><h1>"After the Giant Falls"</h1><Calendar/><StartOver/></header>
      <div class="stage">
        <div class="scenery"><Clearing/><ReplayBar/></div>
        <Bulletin/>
        <SunControls/>
      </div>
      <Roster/>
      <aside class="lookout">
        <Lookout/>
        if not race.game.now.is_over() { <Chores/> }
      </aside>
    </div>
    <Notebook/>
    // A tip keeps the words that it opened with, so a new key closes it when any have changed.
    <tooltips.Tooltips key={roster.tips}/>
  </main>
}
