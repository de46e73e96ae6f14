import widgets/tabs
import ./stand_settings { RefillSettings, StandSettings }

table Panel | label: Str {
  stand     | "Stand"
  refills   | "Refills"
}

var panel = Panel.stand

pub view Sidebar() {
  <aside class="panel sidebar" aria-label="Settings">
    <tabs.Tabs
      id="settings"
      aria-label="Settings"
      items={Panel.all}
      selected={@panel}
      on.select={@panel = value}
    >
      view label(tab) { {tab.label} }
    </tabs.Tabs>
    <tabs.Panel id="settings">
      match @panel {
        :stand => <StandSettings/>
        :refills => <RefillSettings/>
      }
    </tabs.Panel>
  </aside>
}
