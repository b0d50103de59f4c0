import icons { Icon }
import site
import ./views/editor { Editor }
import ./views/sidebar { Sidebar }

const config = site.Config { base: "./" }

view Page() {
  <div class="app">
    <header class="bar"><h1><Icon name={icons.highlighter}/>"Cover Letter Coverage"</h1></header>
    <Sidebar/>
    <main class="desk">
      <Editor/>
    </main>
  </div>
}
