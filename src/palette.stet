// The picture's colors: first the backdrop's, and then one for each group.
import colors { Color }

// A dot may be one pixel, and so small a spot shows its color best on a dark ground.
pub table Backdrop | color: Color {
  background       | colors.rgb(8, 9, 12)
  land             | colors.rgb(24, 25, 30)
  border           | colors.rgb(58, 60, 70)
  lake             | colors.rgb(18, 44, 74)
  park             | colors.rgb(22, 52, 36)
  text             | colors.rgb(222, 224, 230)
}

pub fn Backdrop.index(self) -> u8 { u8(Int(self)) }

pub fn group_index(group: Size) -> u8 { u8(Backdrop.all.size + group) }

// A pixel has a dot just if its color is at least this.
pub const first_group_color = group_index(0)

claim every part: Backdrop { part.index() < first_group_color }
claim first_group_color == Backdrop.all.size

// A pixel has the color of its dot's group if it has a dot, and otherwise the ground's.
pub spec fn color_with(dot: Int?, ground: u8) -> Int {
  if dot is some(group) { Backdrop.all.size + group } else { ground }
}

const first_colors = [
  colors.rgb(86, 190, 255),
  colors.rgb(255, 160, 30),
  colors.rgb(255, 95, 190),
  colors.rgb(70, 230, 130),
  colors.rgb(255, 245, 110),
  colors.rgb(170, 130, 255),
  colors.rgb(255, 70, 60),
  colors.rgb(255, 255, 255),
]

// Beyond the chosen colors, each hue is the golden angle from the last, so that none repeats.
fn default_color(group: Size) -> Color {
  hue = F64(group) * 2.399963
  first_colors.get(group)
    else colors.oklab(0.65 + 0.1 * F64(group % 3), 0.12 * hue.cos(), 0.12 * hue.sin())
}

pub type Problem = malformed(choice: Text) | unknown_group(Text) | color_in_use(group: Text)

Problem is Shown {
  fn text(self) -> Text {
    match self {
      :malformed(choice) => "\"{choice}\" isn't a group, an = and an opaque color"
      :unknown_group(name) => "the counts have no group \"{name}\""
      :color_in_use(name) => "the color of \"{name}\" is also used for something else"
    }
  }
}

// Each choice is written as GROUP=COLOR, with any color of CSS.
pub fn choose(groups: [Text], choices: [Text] = []) -> List<Color> {
  var palette = Backdrop.all.map(part => part.color)
  for group in 0..groups.size { palette.push(default_color(group)) }

  for choice in choices {
    (name, some(written)) = choice.cut_last('=') else fail Problem.malformed(choice)
    color = colors.parse(written) else fail Problem.malformed(choice)
    if color.alpha() < 255 { fail Problem.malformed(choice) }
    group = groups.find_where(other => other == name) else fail Problem.unknown_group(name)
    palette[group_index(group)] = color
  }

  // Dots that matched the land or another group would be lost as surely as if they were hidden.
  for group, name in groups {
    color = palette[group_index(group)]
    if palette.count(other => other == color) > 1 { fail Problem.color_in_use(name) }
  }

  palette
}
