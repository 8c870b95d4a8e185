fn to_hundredths(value: Str) -> Text { round_value(value, 2) else "unchanged" }

test to_hundredths {
  "45.01"                      => "unchanged"
  "4501e-2"                    => "unchanged"
  "45.0100"                    => "45.01"
  "45.0149"                    => "45.01"
  "45.025"                     => "45.03"
  "-99.995"                    => "-100"
  "4.5005E+1"                  => "45.01"
  "5e-3"                       => "0.01"
  "9e-4"                       => "0"
  "-0.0049"                    => "0"
  "9e-99999999999999999999"    => "0"
  "9.001e99999999999999999999" => "unchanged"
  `"45.005"`                   => `"45.01"`
  `"+45.005"`                  => "unchanged"
  `"45005e-3"`                 => "unchanged"
  "[45.005]"                   => "unchanged"
  "null"                       => "unchanged"
}

test "a number may be as long as a datagram" {
  expect to_hundredths("45.004" + "9".repeat(8100)) == "45"
  expect to_hundredths("0." + "0".repeat(8100) + "45005e8102") == "45.01"
}

test "only the chosen members change, however the object is laid out" {
  mark = each("", "\u{feff}")
  layout = ` { "é\"a\":1.005" : 1.005, "b":{"a":1.005},"\u0061" : FIRST , "a2":SECOND} `
  sent = "{mark}{layout}".replace("FIRST", "1.005").replace("SECOND", "2.00001")
  expect round_members(sent, "list", name => if name.starts_with("a") { 2 } else { none })
      .utf8_lossy()
    == "{mark}{layout}".replace("FIRST", "1.01").replace("SECOND", "2")
}

test "only the objects in the chosen list change, however that's laid out" {
  layout = each(
    `{"list" : [ {"a" : N } ,\n{}, 1.005, [{"a":1.005}], "{\"a\":1.005}",{"b":1.005,"a":N}] ,"a":N}`,
    `{"other":[{"a":1.005}],"\u006cist":[{"list":[{"a":1.005}],"a":N}]}`,
    `{"list":{"a":1.005},"a":N}`,
    `{"list":[ ],"a":N}`,
  ).replace(`\n`, "\n")
  sent = layout.replace("N", "1.005")
  expect round_members(sent, "list", name => if name == "a" { 2 } else { none }).utf8_lossy()
    == layout.replace("N", "1.01")
}
