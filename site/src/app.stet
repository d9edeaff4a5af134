import ./views/candidates { Candidates }
import ./views/masthead { Masthead }

view Page() {
  <Masthead/>
  <main class="desk">
    <div></div>
    <section class="results" aria-label="Results"><Candidates/></section>
  </main>
}
