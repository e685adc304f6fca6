import json
import test_tabs { BrowserTab, open_tab }
import ./driver { tiles }
import ./rules/gallery { Picture }
import ./rules/shape { Shape }

with test_tabs

fn otter() -> Gallery {
  Gallery { pictures: [Picture { id: 0, name: "Otter", shape: Shape { width: 3, height: 2 } }] }
}

// A tab that's frozen, or in the back/forward cache, doesn't hear what another tab saves.
fn miss_a_save(tab: BrowserTab, newer: Gallery) {
  tab.store(:local, "gallery", json.encode(newer), is_heard: false)
}

test "a click in a tab that missed another's save doesn't erase that gallery" {
  tab = open_tab("/")
  miss_a_save(tab, otter())
  tab.click("Make Bay the favorite")
  tab.reload()
  expect tiles(tab, "best") == ["1 Otter"]
}
