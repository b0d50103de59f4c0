import widgets/tabs

import ../desk
import ./checklist { Checklist }
import ./score { Score }
import ./sources { PostingPanel, ResumePanel }
import ./synonyms_panel { SynonymsPanel }

pub table Tab | label: Str {
  coverage    | "Coverage"
  posting     | "Posting"
  resume      | "Résumé"
  synonyms    | "Synonyms"
}

var selected = Tab.coverage

pub fn show(tab: Tab) { @selected = tab }

// The field in each tab has the tab's name as its id.
pub fn write_in(tab: Tab) {
  show(tab)
  Window.focus(tab.name)
}

pub view Sidebar() {
  <aside class="sidebar">
    <Score/>
    <tabs.Tabs
      id="side"
      aria-label="Sources"
      items={Tab.all}
      selected={@selected}
      on.select={show(value)}
    >
      view label(tab) { {tab.label} }
    </tabs.Tabs>
    <tabs.Panel id="side" key={desk.id}>
      match @selected {
        :coverage => <Checklist/>
        :posting => <PostingPanel/>
        :resume => <ResumePanel/>
        :synonyms => <SynonymsPanel/>
      }
    </tabs.Panel>
  </aside>
}
