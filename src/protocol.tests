import ./helpers { hour }

test "each line of HELP is a command, with or without what's in brackets" {
  var line = each(usage)
  if each(false, true) { line = line.cut('[').0 }
  words = line.replace("[", "").replace("]", "").words().map(word => match word {
    "call" | "offer" => "7"
    "time" | "from" => "now"
    "until" => "+1h"
    else => word
  })

  expect parse(words.join(" "), hour(0)) is not :query(:help)
}

test "no arguments make the parser panic" (first: Text, second: Text, third: Text, fourth: Text) {
  arguments = [first, second, third, fourth]
  for line in usage {
    for count in 0..=4 {
      _ = parse("{line.cut(' ').0} {arguments[..count].join(" ")}", hour(0)) catch _ { continue }
    }
  }
}

test "TELL passes on just the words that SAY would" {
  words = each("a", "7 7", "  two  spaces ", "39.5 °C")
  :phone(:say(none, said)) = parse("SAY {words}", hour(0)) else panic("that isn't SAY")
  told = parse("{each("TELL 7", " tell   7")} {words}", hour(0))
  expect told is :phone(:say(some(id), text)) and id == CallId(7) and text == said
}
