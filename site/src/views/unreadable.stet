// Tells her when the page has opened without the notebooks that she saved.
import widgets/toasts

const notice = "Your saved notebooks couldn’t be read, so this is a new one."

// It's an alert, since a screen reader may pass over a polite notice that comes with the page.
pub view Unreadable() {
  task tell { toasts.show(notice, kind: :warning, duration: 0s) }

  <toasts.ToastList role="alert"/>
}
