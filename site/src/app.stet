import ./outline/overview { Overview }
import ./sketch/sketch { Weaves }
import ./store

view Page() {
  <main class="flow">
    <Weaves/>
    <h1>"Which Sofa to Photograph"</h1>
    <Overview findings={store.audit.under(none)} tally={store.audit.whole}/>
  </main>
}
