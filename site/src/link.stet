// A design travels in a link's query, as in "?salt_in=565.0&salt_out=320.0&…".
import browser
import fields
import router
import widgets/toasts
import ./design { Capacity, Celsius, Design, Reheat, Tenths }
import ./setting { Setting }
import ./workbench

pub action copy_link() {
  skip if running

  if await Clipboard.write("{window.origin}/?{query_for(workbench.design)}") {
    toasts.show("Copied a link to this design.", kind: :success)
  } else {
    toasts.show("This browser wouldn't copy the link.", kind: :error)
  }
}

task open_link {
  if not Setting.all.any(it => router.query(it.name) is not none) { return }
  var query = Map<Text, Text>()
  for key in Setting.all.map(it => Text(it.name)) + Capacity.all.map(doubt_key) {
    query[key] = router.query(key) else continue
  }

  match design_in(query) {
    some(design) => workbench.open(design)
    none =>
      toasts.show("That link doesn't hold a whole design, so nothing has changed.", kind: :error)
  }

  // If the query stayed, a reload would put the link's design back over any later work.
  router.replace("/")
}

// A link that's been cut short has to be refused, and the doubt and the reheat wouldn't be missed.
// So it ends with a number that every design has. That number has a decimal place, which a link has
// to give, so that a "15.0" that's cut can't pass for 1. Nothing else depends on a link's order.
const last_setting = Setting.minimum_pinch

fn doubt_key(capacity: Capacity) -> Text { "{capacity.name}_capacity_for" }

fn text_for(setting: Setting, design: Design) -> Text? {
  setting.format(try setting.value_in(design))
}

fn pairs_for(settings: [Setting], design: Design) -> List<Text> {
  settings.filter_map(it => "{it.name}={try text_for(it, design)}")
}

fn query_for(design: Design) -> Text {
  numbers = pairs_for(Setting.all.filter(it => it != last_setting), design)
  doubts = Capacity.all
    .filter(it => it.is_in_doubt(design))
    .map(it => "{doubt_key(it)}={it.belongs_to(design)}")
  (numbers + doubts + pairs_for([last_setting], design)).join("&")
}

// The field of a Reheat that holds this setting. Any other is in the Design's field of its own
// name.
table reheat_field(setting: Setting) -> Str? {
  :reheat_in       => "inlet"
  :reheat_out      => "outlet"
  :reheated_part   => "part"
  :reheat_capacity => "capacity"
  else             => none
}

fn design_in(query: Map<Text, Text>) -> Design? {
  // Each record takes its own fields from these, and is refused if one is blank or out of range.
  numbers = Map.of(
    Setting.all,
    it => (Text(reheat_field(it) else it.name), Text(query.get(it.name) else "")),
  )
  var design = try fields.read<Design>(numbers)
  if Setting.all.any(it => reheat_field(it) is not none and query.has(it.name)) {
    design = Design { ..design, reheat: try fields.read<Reheat>(numbers) }
  }

  // As a Design's field, a doubt that's blank would pass for none, and one that names the design's
  // own boiling point would be refused.
  for capacity in Capacity.all {
    text = query.get(doubt_key(capacity)) else continue
    design = design.tying(capacity, try Celsius.of(try Tenths.read(text)))
  }

  if query.get(last_setting.name) == text_for(last_setting, design) { design } else { none }
}
