import ./examples { tower }
import ./samples { plain, reheated }

fn refusal(setting: Setting, typed: Str) -> Text {
  _ = enter(reheated, setting, typed) catch e { return e.reason }
  "taken"
}

test "a number may have a point or a comma, and fewer places" {
  expect enter(plain, :salt_capacity, each("1.5", " 1,5 ", "1.500")).salt_capacity == 1.5
  expect enter(plain, :salt_capacity, ".5").salt_capacity == 0.5
  expect enter(plain, :salt_in, each("565", "565.")).salt_in == 565
}

test "a comma between thousands is refused, and not misread" {
  expect refusal(:hot_tank, "18,000") == "Enter a whole number, with no commas."
  expect refusal(:latent_heat, "1,200") == "Enter a number, to at most one decimal place."
}

test "a space of any width may go between groups of three digits" {
  space = each(" ", "\u{a0}", "\u{202f}", "\u{2009}")
  expect enter(plain, :hot_tank, "18{space}000").hot_tank == 18_000
  expect enter(plain, :hot_tank, " 500{space}000 ").hot_tank == 500_000
  expect enter(plain, :latent_heat, "1{space}194,3").latent_heat == 1194.3
  expect refusal(:hot_tank, "1{space}000{space}000") == "Enter 0 to 500000 t."
}

test "a space anywhere else is refused, and commas aren't blamed" {
  typed = each("90 00", "9 0000", "0018 000", "18  000", "1 8 000", "+ 900", "9 000 .", "18 000 t")
  expect refusal(:hot_tank, typed)
    == "Enter a whole number, with spaces only between groups of three digits."
  expect refusal(:salt_capacity, each("1. 5", "1 .5", "1.5 2")) != "taken"
}

test "one decimal place too many is refused, and not rounded" {
  expect refusal(:hot_tank, "9000.5") == "Enter a whole number, with no commas."
  expect refusal(:salt_in, "550.05") == "Enter a number, to at most one decimal place."
  expect refusal(:salt_capacity, each("1.5205", "1.5200"))
    == "Enter a number, to at most three decimal places."
}

test "each field takes both ends of its range, and gives that range in a refusal" {
  (setting, lowest, highest, unit) = each(
    (Setting.salt_capacity, "0.100", "30.000", "kJ/kg·K"),
    (Setting.water_capacity, "0.100", "30.000", "kJ/kg·K"),
    (Setting.steam_capacity, "0.100", "30.000", "kJ/kg·K"),
    (Setting.reheat_capacity, "0.100", "30.000", "kJ/kg·K"),
    (Setting.salt_minimum, "0.0", "900.0", "°C"),
    (Setting.boiling_point, "0.0", "900.0", "°C"),
    (Setting.hot_tank, "0", "500000", "t"),
    (Setting.latent_heat, "1.0", "3000.0", "kJ/kg"),
    (Setting.steam_flow, "0.1", "2000.0", "kg/s"),
    (Setting.minimum_pinch, "0.1", "200.0", "K"),
  )
  expect refusal(setting, lowest) == "taken" and refusal(setting, highest) == "taken"
  expect refusal(setting, "-1") == "Enter {lowest} to {highest} {unit}."
}

test "each end temperature can go as far as the one that limits it" {
  (setting, lowest, highest) = each(
    (Setting.salt_in, "300.1", "900"),
    (Setting.salt_out, "0", "549.9"),
    (Setting.water_in, "0", "300"),
    (Setting.steam_out, "300", "900"),
    (Setting.reheat_in, "0", "520"),
    (Setting.reheat_out, "270", "900"),
  )
  expect refusal(setting, lowest) == "taken" and refusal(setting, highest) == "taken"
  expect refusal(setting, "900.1") == "Enter 0.0 to 900.0 °C."
}

test "what isn't a number is refused" {
  typed = each("", " ", ".", "-", "hot", "1e3", "1E-2", "5 5", "99999999999999999999")
  expect refusal(:salt_minimum, typed) == "Enter a number, to at most one decimal place."
}

test "a refusal says what's allowed" {
  expect refusal(:steam_flow, each("0", "-5", "2000.1")) == "Enter 0.1 to 2000.0 kg/s."
  expect refusal(:salt_in, "300") == "The salt must arrive hotter than it leaves (300.0 °C)."
  expect refusal(:salt_out, "550") == "The salt must leave colder than it arrives (550.0 °C)."
  expect refusal(:water_in, "300.1") == "Water can't be above its boiling point (300.0 °C)."
  expect refusal(:steam_out, "299.9") == "Steam can't be below its boiling point (300.0 °C)."
  expect refusal(:reheat_in, "520.1") == "Reheat in can't be above Reheat out (520.0 °C)."
  expect refusal(:reheat_out, "269.9") == "Reheat out can't be below Reheat in (270.0 °C)."
}

test "the reheated part is a whole percent, from 1 to 100" {
  expect refusal(:reheated_part, each("1", "100")) == "taken"
  expect refusal(:reheated_part, each("0", "101")) == "Enter 1 to 100%."
  expect refusal(:reheated_part, "90.5") != "taken"
}

test "an entry doesn't add reheat to a design that has none" {
  expect enter(plain, :reheat_in, "300") fails Refusal {
    typed: "300",
    reason: "This design has no reheat.",
  }
}

test "the boiling point carries an end that it passes" {
  expect enter(plain, :boiling_point, "180") == Design {
    ..plain,
    boiling_point: 180,
    water_in: 180,
    water_capacity_for: 300,
    steam_capacity_for: 300,
  }

  expect enter(plain, :boiling_point, "470") == Design {
    ..plain,
    boiling_point: 470,
    steam_out: 470,
    water_capacity_for: 300,
    steam_capacity_for: 300,
  }
}

test "what a field shows reads back the same" (design: Design, setting: Setting) {
  value = setting.value_in(design) else return
  expect enter(design, setting, setting.format(value)) == match setting {
    :water_capacity => Design { ..design, water_capacity_for: none }
    :steam_capacity => Design { ..design, steam_capacity_for: none }
    else => design
  }
}

test "any text is either refused with a reason, or taken as the number that it spells" (
  setting: Setting,
  keys: List<u8>,
) {
  typed = keys.map(key => "0123456789.,-+e ".bytes[key % 16]).utf8_lossy()
  design = enter(reheated, setting, typed) catch e {
    expect not e.reason.is_blank()
    return
  }

  expect setting.format(setting.value_in(design) else panic("no value")).to_float()
    == typed.replace(" ", "").replace(",", ".").to_float()
}

test "of all the ways to put spaces in six digits, only the one in the middle is taken" {
  var spellings: List<Text> = ["1"]
  for digit in 2..=6 {
    spellings = spellings.flat_map(it => ["{it}{digit}", "{it} {digit}"])
  }

  expect spellings.filter(it => refusal(:hot_tank, it) == "taken") == ["123456", "123 456"]
}

fn flow_refusal(typed: Str) -> Text {
  _ = enter_flow(tower, typed) catch e { return e.reason }
  "taken"
}

test "a flow is written as any other number is" {
  typed = each("1125", "1 125", "1\u{202f}125,0", " +1125. ")
  expect enter_flow(tower, typed) == Design { ..tower, salt_out: 400.6 }
  expect flow_refusal(each("750.25", "750.20", "1,125", "11 25", "1e3", "lots", "", "-", "7-5"))
    == "Enter a number, to at most one decimal place."
}

test "a refusal says whether a flow is too little or too much, however long the number" {
  long = "9".repeat(each(15, 16, 400))
  expect flow_refusal(each("327.3", "0", "-0", "-5", "-{long}"))
    == "That's too little salt. It would have to leave below 0 °C."
  expect flow_refusal(each("1849410.8", "2 000 000", long, "{long},5"))
    == "That's too much salt. It would cool by less than 0.1 K."
  expect flow_refusal(each("327.4", "1849410.7")) == "taken"
}

test "any design's flow reads back as that design" (design: Design) {
  expect enter_flow(design, "{shown_flow(design)}") == design
}
