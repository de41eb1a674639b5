// A design travels in a link's query, as in "?salt_in=565.0&salt_out=320.0&…".
import browser
import fields
import router
import widgets/toasts
import ./design { Capacity, Celsius, Design, Reheat, Tenths }
import ./setting { Setting }
import ./workbench

pub action copy_link() {
  skip if running

  if await Clipboard.write("{window.origin}/?{query_for(workbench.design)}") {
    toasts.show("Copied a link to this design.", kind: :success)
  } else {
    toasts.show("This browser wouldn't copy the link.", kind: :error)
  }
}

task open_link {
  if not Setting.all.any(it => router.query(it.name) is not none) { return }
  var query = Map<Text, Text>()
  for key in Setting.all.map(it => Text(it.name)) + Capacity.all.map(doubt_key) {
    query[key] = router.query(key) else continue
  }

  match design_in(query) {
    some(design) => workbench.open(design)
    none =>
      toasts.show("That link doesn't hold a whole design, so nothing has changed.", kind: :error)
  }

  // If the query stayed, a reload would put the link's design back over any later work.
  router.replace("/")
}

fn doubt_key(capacity: Capacity) -> Text { "{capacity.name}_capacity_for" }

fn query_for(design: Design) -> Text {
  var pairs = Setting.all.filter_map(it => "{it.name}={it.format(try it.value_in(design))}")

  // A link needn't have a doubt, or reheat. If either came last, it could be cut off and never be
  // missed.
  for capacity in Capacity.all.filter(it => it.is_in_doubt(design)) {
    pairs.insert(pairs.size - 1, "{doubt_key(capacity)}={capacity.belongs_to(design)}")
  }

  pairs.join("&")
}

// Each of a Reheat's fields, and the setting whose name it has in a link.
const reheat_fields = [
  ("inlet", Setting.reheat_in),
  ("outlet", Setting.reheat_out),
  ("part", Setting.reheated_part),
  ("capacity", Setting.reheat_capacity),
]

fn design_in(query: Map<Text, Text>) -> Design? {
  texts = Map.of(Setting.all, it => (Text(it.name), Text(query.get(it.name) else "")))
  var design = try fields.read<Design>(texts)

  // The minimum pinch comes last. In a link that's been cut short, its "15.0" could read as 1.
  if texts.get("minimum_pinch") != "{design.minimum_pinch}" { return none }

  // A link that mentions any of the reheat's numbers has to have them all.
  if reheat_fields.any(((_, setting)) => query.has(setting.name)) {
    numbers = Map.of(
      reheat_fields,
      ((field, setting)) => (Text(field), Text(query.get(setting.name) else "")),
    )
    design = Design { ..design, reheat: try fields.read<Reheat>(numbers) }
  }

  for capacity in Capacity.all {
    text = query.get(doubt_key(capacity)) else continue
    design = design.tying(capacity, try Celsius.of(try Tenths.read(text)))
  }

  design
}
