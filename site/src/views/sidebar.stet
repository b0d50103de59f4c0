import widgets/tabs
import ../desk
import ./checklist { Checklist }
import ./score { Score }

pub table Tab | label: Str {
  coverage    | "Coverage"
  posting     | "Posting"
}

var selected = Tab.coverage

pub fn show(tab: Tab) { @selected = tab }

pub view Sidebar() {
  <aside class="sidebar">
    <Score/>
    <tabs.Tabs
      id="side"
      aria-label="Sources"
      items={Tab.all}
      selected={@selected}
      on.select={show(value)}
    >
      view label(tab) { {tab.label} }
    </tabs.Tabs>
    <tabs.Panel id="side">
      match @selected {
        :coverage => <Checklist/>
        :posting => <textarea
          aria-label="Job posting"
          value={desk.posting}
          on.input={desk.write(:posting, value)}
        ></textarea>
      }
    </tabs.Panel>
  </aside>
}
