import browser

// Calls the handler as the page is left for another, or frozen in the background. The browser then
// pauses the sound, and resumes it when the page comes back, with no change in the audio's state. A
// tab that's merely hidden hasn't been left. This lasts as long as the task that calls it.
pub fn on_leave(handler: later nonblocking fn()) {
  window.on_pagehide(_ => handler())
  document.on("freeze", _ => handler())
}
