// The few SVG shapes that the picture is made of. Their colors and fonts come from its stylesheet.
import markup
import unicode
import unicode/wrapping

pub fn number(value: F64) -> Text { value.to_fixed(2).trim_suffix(".00") }

pub fn text(class: Str, x: F64, y: F64, words: Str) -> Html {
  "<text class='{class}' x='{number(x)}' y='{number(y)}'>{words}</text>\n"
}

pub fn rect(class: Str, x: F64, y: F64, width: F64, height: F64) -> Html {
  "<rect class='{class}' x='{number(x)}' y='{number(y)}' width='{number(width)}' height='{number(height)}'/>\n"
}

pub fn path(class: Str, steps: Str) -> Html { "<path class='{class}' d='{steps}'/>\n" }

// A point in a path's steps.
pub fn point(x: F64, y: F64) -> Text { "{number(x)},{number(y)}" }

// The viewer chooses the font, so this is an estimate that errs on the wide side.
pub fn text_width(words: Str, font_size: F64) -> F64 {
  var ems = 0.0
  for letter in words.chars {
    ems += match unicode.char_width(letter) {
      0 => 0.0
      1 if letter is 'M' | 'W' | 'm' | 'w' | '@' | '%' => 1.0
      1 if unicode.is_upper(letter) => 0.78
      1 => 0.58
      else => 1.25
    }
  }

  ems * font_size
}

pub fn wrap(words: Str, font_size: F64, width: F64) -> List<Text> {
  wrapping.at_spaces(words, width, line => text_width(line, font_size))
}

expect [number(3.0), number(100.0), number(0.125001)] == ["3", "100", "0.13"]
expect text("a", 1.0, 2.5, "<&>").xml() == "<text class='a' x='1' y='2.50'>&lt;&amp;&gt;</text>\n"
expect wrap("Urn and willow", 10.0, 50.0) == ["Urn and", "willow"]
