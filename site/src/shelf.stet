// Her earlier galleries, which are set aside in the browser.
import json
import storage
import ./rules/earlier { with_newest }
import ./rules/editing { with_own_ids }
import ./rules/gallery { Gallery }

const storage_key = "earlier"

live saved = storage.slot(storage_key, List<Gallery>())

// They're newest first.
pub live galleries = @saved.value.map(with_own_ids)

// Returns false, and leaves the list as it was, if the browser can't store it.
pub fn set_aside(gallery: Gallery) -> Bool {
  // The slot's own `change` isn't used. If that failed, the slot would go on to list a gallery that
  // isn't stored, and would stop following other tabs.
  @saved.read_again()
  if @saved.value.first() == gallery { return true }
  if @saved.is_unreadable {
    text = Storage.get(:local, storage_key)
    if not Storage.set(:local, "{storage_key}.unread", text) { return false }
  }

  Storage.set(:local, storage_key, json.encode(with_newest(@saved.value, gallery)))
}
