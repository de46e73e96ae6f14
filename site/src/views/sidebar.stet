import widgets/tabs
import ../editor
import ../selection { Panel }
import ./checklist { Checklist }
import ./crate_settings { CrateSettings }
import ./refill_settings { RefillSettings }
import ./stand_settings { StandSettings }
import ./week_settings { WeekSettings }

pub view Sidebar() {
  <aside class="panel sidebar" aria-label="Settings">
    <tabs.Tabs
      id="settings"
      aria-label="Settings"
      items={Panel.all}
      selected={selection.panel}
      on.select={selection.show(value)}
    >
      view label(tab) {
        {tab.label}
        if tab == :checks and not editor.warnings.is_empty() {
          <span class="count">{editor.warnings.size}</span>
        }
      }
    </tabs.Tabs>
    <tabs.Panel id="settings">
      match selection.panel {
        :crate => if selection.section is some(section) {
          <CrateSettings key={section.id} section={section}/>
        } else {
          <p class="empty">"The stand is bare. Press a + on one of its shelves to add a crate."</p>
        }
        :stand => <StandSettings/>
        :week => <WeekSettings/>
        :refills => <RefillSettings/>
        :checks => <Checklist/>
      }
    </tabs.Panel>
  </aside>
}
