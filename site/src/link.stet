// A design travels in a link's query, as in "?salt_in=565.0&salt_out=320.0&…".
import browser
import fields
import router
import widgets/toasts
import ./design { Design }
import ./setting { Setting }
import ./workbench

pub action copy_link() {
  skip if running

  pairs = Setting.all.map(it => "{it.name}={it.format(it.value_in(workbench.design))}")
  if await Clipboard.write("{window.origin}/?{pairs.join("&")}") {
    toasts.show("Copied a link to this design.", kind: :success)
  } else {
    toasts.show("This browser wouldn't copy the link.", kind: :error)
  }
}

task open_link {
  if not Setting.all.any(it => router.query(it.name) is not none) { return }
  texts = Map.of(Setting.all, it => (Text(it.name), router.query(it.name) else ""))
  match fields.read<Design>(texts) {
    // The minimum pinch comes last. In a link that's been cut short, its "15.0" could read as 1.
    some(design) if texts.get("minimum_pinch") == "{design.minimum_pinch}" => workbench.open(design)
    else =>
      toasts.show("That link doesn't hold a whole design, so nothing has changed.", kind: :error)
  }

  // If the query stayed, a reload would put the link's design back over any later work.
  router.replace("/")
}
