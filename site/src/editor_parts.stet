// What the editors' forms for a recipe and for an ingredient share.
//
// Adding and changing each keep a `<form>` tag of their own, since its draft and its Autosave have
// to be in the same view. One form with an optional draft would store its drafts differently from
// those that editors have now.
import calls { Seen }
import router
import widgets/dialog
import widgets/toasts

// Says what has been done, and goes back to the table.
pub fn finish(message: Str, table: Href) {
  toasts.show(message, kind: :success)
  router.push(table)
}

// Cancel resets the form, or its draft would be back the next time. `children` are more buttons.
pub view EditorFooter(on.cancel, children: view()) {
  <footer>
    <button class="primary">"Save"</button>
    <button
      type="button"
      on.click={
        form.reset()
        on.cancel()
      }
    >
      "Cancel"
    </button>
    children()
  </footer>
}

// Asks first. `on.remove` is given `listed` as the editor saw it.
pub view RemoveButton<T: Copy + Owned + Equal>(
  listed: T,
  name: Str,
  children: view(),
  on.remove: Seen<T>,
  detail: Str = "",
) {
  live decision = calls.deciding_on(listed)

  <button
    type="button"
    class="ghost danger end"
    on.click={
      if await dialog.confirm(
        "Remove {name}?",
        detail: detail,
        accept: "Remove",
        is_destructive: true,
      ) {
        await on.remove(@decision.seen)
      }
    }
  >
    children()
  </button>
}
