// Tells one opening of a dialog from the next. After a save that may or may not have gone through,
// the page takes an identical call for another try at it, and the server doesn't act on that twice.
// So a dialog sends a new `page.uuid()` each time it's opened. Its mutation never reads it.
pub type Opening = Text
