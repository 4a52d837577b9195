// A form saves all that it was opened with, and ids are used again. So once its pupil or method has
// changed, it could undo that change, or write over a newcomer. It shows this, and can't be saved.
pub view Outdated() {
  <p class="alert danger" role="alert">
    "Another tab has changed this. Close the form, and open it again to make your change."
  </p>
}
