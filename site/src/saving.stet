// Where the design is stored for a reload and for the next visit. The editor decides when.
import storage
import ./rules/design { Design }
import ./rules/design_code
import ./rules/history { History, Version }
import ./rules/standards { Standard }

// Each tab keeps its own design for a reload, and the one that changed last is what the next visit
// opens with. One notice is enough for a browser that can't save.
live saved = storage.slot<Text>("bend-a-world-map.design", "")

live saved_for_tab =
  storage.slot<Text>("bend-a-world-map.tab-design", "", area: :session, shows_notice: false)

// The link that the tab is looking at, if any, which only a reload opens with.
live link_for_tab =
  storage.slot<Text>("bend-a-world-map.tab-link", "", area: :session, shows_notice: false)

// What the tab opens with. A code that's missing or damaged is passed over.
pub fn first_history() -> History {
  own = design_code.read(@saved_for_tab.value)
    else design_code.read(@saved.value)
    else Design(Standard.robinson.projection())

  History(own, link: design_code.read(@link_for_tab.value))
}

pub fn save_for_next_visit(own: Design) { @saved.set(design_code.write(own)) }

pub fn save_for_reload(now: Version) {
  @saved_for_tab.set(design_code.write(now.own))
  @link_for_tab.set(if now.shown == now.own { "" } else { design_code.write(now.shown) })
}
