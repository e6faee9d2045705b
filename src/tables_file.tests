import ./samples

const entries: List<Text> = [
  "units length m diameter mm flow L/min pressure bar",
  "friction length 100 flow 1000",
  "height 0.1",
  "round 0.05",
  "hose 45 coefficient 24.6 section 15",
  "nozzle Fog flow 475 pressure 7",
]

fn verdict(lines: [Text]) -> Text {
  _ = parse(lines.join("\n")) catch e { return e.message }
  "accepted"
}

// The complaint about a seventh line.
fn refusal(line: Str) -> Text { verdict(entries + [line]) }

test "every figure goes to its own field" {
  optional: List<Text> = [
    "splitter y outlets 2 loss 0.7 above 1400",
    "splitter t outlets 3 loss 1",
    "appliance s inlets 2 loss 0.6 above 1300",
    "appliance pipe inlets 1 loss 1.7",
    "share 2.5",
  ]
  expect parse((entries + optional).join("\n")) == Tables {
    units: Units { length: "m", diameter: "mm", flow: "L/min", pressure: "bar" },
    friction: FrictionBasis { length: 100, flow: 1000 },
    pressure_per_height: 0.1,
    rounding: 0.05,
    portion: 2.5,
    hoses: [HoseSize { diameter: 45, coefficient: 24.6, section: 15 }],
    splitters: [
      Splitter { name: "y", outlets: 2, loss: ThresholdLoss { pressure: 0.7, above: 1400 } },
      Splitter { name: "t", outlets: 3, loss: ThresholdLoss { pressure: 1, above: none } },
    ],
    appliances: [
      Appliance { name: "s", inlets: 2, loss: ThresholdLoss { pressure: 0.6, above: 1300 } },
      Appliance { name: "pipe", inlets: 1, loss: ThresholdLoss { pressure: 1.7, above: none } },
    ],
    nozzles: [Nozzle { name: "Fog", flow: 475, pressure: 7 }],
  }
}

test "order, comments, blank lines and a Windows editor make no difference" {
  expect parse("\u{feff}{entries.reversed().join("\t# a note\r\n\r\n")}")
    == parse(entries.join("\n"))
}

test "the samples can be read" {
  expect samples.us().hoses.size == 6
  expect samples.metric().units.pressure == "kPa"
}

test "nothing has a default" {
  index = each(0..entries.size)
  var rest = entries
  (keyword, _) = entries[index].cut(' ')
  _ = rest.remove(index)
  expect verdict(rest).starts_with("a line is missing: {keyword} ")
}

test "nothing can be given twice" {
  expect refusal(entries[each(0..entries.size)]).ends_with(" is given twice")
  expect refusal("hose 45.0 coefficient 1 section 1") == "line 7: hose 45 is given twice"
  expect refusal("splitter FOG outlets 2 loss 0") == "line 7: the name 'fog' is given twice"
  expect refusal("appliance FOG inlets 1 loss 0") == "line 7: the name 'fog' is given twice"
  expect verdict(entries + ["appliance y inlets 1 loss 0", "splitter Y outlets 2 loss 0"])
    == "line 8: the name 'y' is given twice"
  expect verdict(entries + ["share 1", "share 1"]) == "line 8: 'share' is given twice"
}

test "a name that's given twice is reported ahead of a wrong figure in its entry" {
  expect verdict(entries + ["splitter wye outlets 2 loss 0", "appliance WYE inlets 0 loss 5"])
    == "line 8: the name 'wye' is given twice"
}

test "a share is needed just if an appliance has several inlets" {
  single: Text = "appliance pipe inlets 1 loss 0"
  double: Text = "appliance s inlets 2 loss 0"
  expect refusal(each(single, "share 1")) == "accepted"
  expect verdict(entries + [single, double]) == "a line is missing: share FLOW"
  expect verdict(entries + [double, "share 1"]) == "accepted"
}

test "two names can't be ones that a layout might spell alike" {
  (first, second) = each(("D\u{fc}se", "DU\u{308}SE"), ("ısı", "isi"), ("sis", "SİS"))
  both = entries + ["nozzle {first} flow 1 pressure 1", "splitter {second} outlets 2 loss 0"]
  expect verdict(both).starts_with("line 8: the name ")
  expect verdict(both).ends_with(" is given twice")
}

test "a wrong entry is refused, with its line" {
  expect refusal("pump 5")
    == "line 7: 'pump' isn't one of units, friction, height, round, share, hose, splitter, appliance, nozzle"
  expect refusal("hose 65 3.17 15")
    == "line 7: expected: hose DIAMETER coefficient NUMBER section LENGTH"
  expect refusal("hose 65 coefficient 3 section 0") == "line 7: the section must be more than 0"
  expect refusal("nozzle tip flow 0 pressure 3") == "line 7: the flow must be more than 0"
  expect refusal("nozzle tip flow 600 pressure 3,5")
    == "line 7: the pressure must be a number such as 150 or 1.75, not '3,5'"
  expect refusal("splitter y outlets {each("1", "2.5", "two")} loss 0")
    == "line 7: the outlets must be a whole number, 2 or more"
  expect refusal("appliance s inlets {each("0", "1.5", "two")} loss 0")
    == "line 7: the inlets must be a whole number, 1 or more"
  expect refusal("share 0") == "line 7: the portion must be more than 0"
  expect refusal("nozzle \u{1b}[2J flow 1 pressure 1") == "line 7: it has a control character"
}

test "only 'above' and one flow may follow a loss" {
  (entry, form) =
    each(("splitter y outlets 2", "splitter NAME"), ("appliance s inlets 1", "appliance NAME"))
  expect refusal("{entry} loss 1 {each("above", "5", "over 5", "above 5 6", "above 5 above 6")}")
    .starts_with("line 7: expected: {form} ")
}

test "a name has to be one that a layout can spell" {
  expect refusal("nozzle {each("7/8", "a(b", "a,b")} flow 1 pressure 1")
    == "line 7: a name is a letter, and then letters, digits or any of _ - / ."
  expect refusal("nozzle Up flow 1 pressure 1") == "line 7: 'Up' already means a height change"
  expect refusal("appliance down inlets 1 loss 0") == "line 7: 'down' already means a height change"
  expect refusal("nozzle Düse_1-1/8 flow 1 pressure 1") == "accepted"
}

test "damaged tables are read or refused, with no panic" (position: u16, new_byte: u8?) {
  var file = copy samples.us_file
  index = Int(position) % file.size
  if new_byte is some(byte) { file[index] = byte } else { file.truncate(index) }
  _ = parse(file.utf8_lossy()) catch e { expect e.message.contains("line") }
}
