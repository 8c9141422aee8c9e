import ./map
import ./shelf { Book }
import ./views/cradle { Cradle }

view Page() {
  <main class="page dark">
    <h1>"Your Turn to Hold It"</h1>
    <Cradle words={Book.tern_point.tale()} path={[map.opening]}/>
  </main>
}
