// What there is to read below the pool.
import widgets/tabs
import ./album { Album }
import ./logbook { Logbook }

table Chapter | title: Str {
  heirlooms   | "Heirlooms"
  logbook     | "Logbook"
}

pub view Notebook() {
  var chapter = Chapter.heirlooms

  <div id="notebook">
    <tabs.Tabs
      id="chapters"
      aria-label="Notebook"
      data-landmark=""
      items={Chapter.all}
      selected={@chapter}
      on.select={@chapter = value}
    >
      view label(tab) { {tab.title} }
    </tabs.Tabs>
    <tabs.Panel id="chapters">
      match @chapter {
        :heirlooms => <Album/>
        :logbook => <Logbook/>
      }
    </tabs.Panel>
  </div>
}
