import ./views/composer { Composer }
import ./views/welcome { Welcome }

view Page() {
  <main class="light">
    <header class="masthead">
      <h1>"The Finch Song School"</h1>
    </header>
    <div class="stage">
      <Composer/>
      <Welcome/>
    </div>
  </main>
}
