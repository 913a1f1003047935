// The surprise party that was last opened, which the ninth flag leads to. It's kept in the browser.
import storage
import ./rules/numbering { Surprise }

const first: Surprise = 1

live saved = storage.slot("last_surprise", first)

pub live number = @saved.value

pub fn save(opened: Surprise) { @saved.set(opened) }
