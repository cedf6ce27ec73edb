// Draws staff files, and checks that one loads just when none of its lines is faulty.
import codec
import sha256
import ./helpers { load_staff }

table Spelling | text: Str                                   | is_allowed: Bool {
  ann          | "ann"                                       | true
  bo           | "bo.2_x-y"                                  | true
  longest      | "a123456789012345678901234567890123456789"  | true
  too_long     | "a1234567890123456789012345678901234567890" | false
  capital      | "Bo"                                        | false
  accent       | "josé"                                      | false
  token        | "4-secret-in-the-wrong-column"              | false
}

// `accented` has 15 characters in 16 bytes. A hash doesn't show how long its token is.
type Secret = long | sixteen | fifteen | accented | hashed

type Line =
  | person(name: Spelling, is_coordinator: Bool, secret: Secret)
  | commented_out(Spelling)
  | blank
  | garbled

// How the file was typed, which makes no difference.
data Style { has_mark: Bool, has_tabs: Bool, has_returns: Bool, is_unfinished: Bool }

type Lines = List<Line> where 1 <= it.size <= 10

fn Line.words(self, number: Int) -> List<Text> {
  match self {
    :person(name, is_coordinator, secret) => {
      start = "secret-{number.zero_pad(2)}"
      token = match secret {
        :long => "{start}-and-a-good-deal-more"
        :sixteen => "{start}-#34567"
        :fifteen => "{start}-23456"
        :accented => "{start}-2345é"
        :hashed => "sha256:{codec.hex(sha256.sha256(start))}"
      }

      [name.text, "{Int(is_coordinator)}", token]
    }
    :commented_out(name) => ["#{name.text}", "1", "secret"]
    :blank => []
    :garbled => ["cy", "secret-with-no-level-{number}"]
  }
}

fn load_lines(lines: [Line], style: Style) -> Staff {
  var text = if style.has_mark { "\u{feff}" } else { "" }
  text.add("# The staff")
  for i, line in lines {
    text.add(if style.has_returns { "\r\n" } else { "\n" })
    words = line.words(i)
    text.add(if style.has_tabs { " \t{words.join("\t ")}\t" } else { words.join(" ") })
  }

  if not style.is_unfinished { text.add("\n") }
  load_staff(text)
}

fn is_faulty(line: Line, earlier: [Line]) -> Bool {
  :person(name, _, secret) = line else return line is :garbled
  not name.is_allowed
    or secret is :fifteen | :accented
    or earlier.any(other => other is :person(taken, _, _) and taken == name)
}

fn check_file(lines: [Line], style: Style) {
  first_faulty = List.filled_by(lines.size, i => is_faulty(lines[i], lines[..i])).find(true)
  staff = load_lines(lines, style) catch e {
    expect first_faulty is some(i) and "{e.detail()}".contains("line {i + 2} ")
    expect e.exit_code() == 2 and not "{e.detail()}".contains("secret")
    return
  }

  expect first_faulty is none
  expect staff.names.size == lines.count(line => line is :person(_, _, _))
  for line in lines {
    :person(name, is_coordinator, _) = line else continue
    expect staff.has(name.text) and staff.is_coordinator(name.text) == is_coordinator
  }
}

test "a file is refused at its first faulty line, or gives each person their own line's rights" (
  lines: Lines,
  style: Style,
) {
  check_file(lines, style)

  // Few of the files that are drawn have no fault, so it's tried again without them.
  var sound = List<Line>()
  for line in lines {
    if not is_faulty(line, sound) { sound.push(line) }
  }

  check_file(sound, style)
}

test "whatever bytes get into a line, a refusal names that line, and only UTF-8 loads" (
  junk: List<u8>,
  at: u8,
  has_later_fault: Bool,
) {
  lines = [
    "# The staff",
    "ann 1 the-secret-token-of-ann",
    "# café",
    "bo 0 the-secret-token-of-bo",
    "",  // Junk here can be a whole entry, which would make a later one with that name the fault.
  ]
  stray = junk.filter(byte => byte != '\n')
  for damaged in 0..lines.size {
    var contents = List<u8>()
    for i, line in lines {
      cut = Int(at) % (line.size + 1)
      contents.extend(line.bytes[..cut])
      if i == damaged { contents.extend(stray) }
      contents.extend(concat([line.bytes[cut..], "\n"]))
    }

    is_text = contents.utf8() is not none
    if has_later_fault and not is_text { contents.extend("Cy 0 the-secret-token-of-cy\n") }
    _ = load_staff(contents) catch e {
      expect "{e.detail()}".contains(
        "line {damaged + 1} {if is_text { "" } else { "isn't UTF-8" }}"
      )
      expect e.exit_code() == 2 and not "{e.detail()}".contains("secret")
      continue
    }

    expect is_text
  }
}
