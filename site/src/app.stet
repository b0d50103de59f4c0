import site
import widgets/toasts
import widgets/tooltips
import ./desk
import ./views/editor { Editor }
import ./views/sidebar { Sidebar }
import ./views/top_bar { TopBar }

const config = site.Config { base: "./" }

view Page() {
  <div class="app">
    <TopBar/>
    <Sidebar/>
    <main class="desk">
      <Editor key={desk.id}/>
    </main>
    <toasts.ToastList/>
    <tooltips.Tooltips/>
  </div>
}
