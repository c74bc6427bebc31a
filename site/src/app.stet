import widgets/tabs
import widgets/tooltips
import ./navigation { Screen }
import ./outline/outline_screen { OutlineScreen }
import ./sketch/sketch { Weaves }

view Page() {
  <div>
    <Weaves/>
    <header id="top" class="top">
      <h1><img src="/icon.svg" alt="" width="30" height="30"/>"Which Sofa to Photograph"</h1>
      <tabs.Tabs
        id="screens"
        class="screens"
        aria-label="Screens"
        items={Screen.all}
        selected={navigation.screen}
        on.select={navigation.go_to(value)}
      >
        view label(screen) { {screen.label} }
      </tabs.Tabs>
    </header>
    <main>
      <tabs.Panel id="screens">
        match navigation.screen {
          :outline => <OutlineScreen/>
        }
      </tabs.Panel>
    </main>
    <tooltips.Tooltips delay={100ms}/>
  </div>
}
