import ./views/lookout { Lookout }
import ./views/roster { Roster }

view Page() {
  <main>
    <div class="field">
      <header class="masthead"><h1>"After the Giant Falls"</h1></header>
      <Roster/>
      <aside class="lookout"><Lookout/></aside>
    </div>
  </main>
}
