// The picture's colors: first the backdrop's, and then one for each group.
import colors { Color }

// A dot is a single pixel, and so small a spot shows its color best on a dark ground.
pub table Backdrop | color: Color {
  background       | colors.rgb(8, 9, 12)
  land             | colors.rgb(24, 25, 30)
  border           | colors.rgb(58, 60, 70)
  lake             | colors.rgb(18, 44, 74)
  park             | colors.rgb(22, 52, 36)
  text             | colors.rgb(222, 224, 230)
}

pub fn Backdrop.index(self) -> u8 { u8(Int(self)) }

pub fn group_index(group: Size) -> u8 { u8(Backdrop.all.size + group) }

const first_colors = [
  colors.rgb(86, 190, 255),
  colors.rgb(255, 160, 30),
  colors.rgb(255, 95, 190),
  colors.rgb(70, 230, 130),
  colors.rgb(255, 245, 110),
  colors.rgb(170, 130, 255),
  colors.rgb(255, 70, 60),
  colors.rgb(255, 255, 255),
]

// Beyond the chosen colors, each hue is the golden angle from the last, so that none repeats.
fn default_color(group: Size) -> Color {
  hue = F64(group) * 2.399963
  first_colors.get(group)
    else colors.oklab(0.65 + 0.1 * F64(group % 3), 0.12 * hue.cos(), 0.12 * hue.sin())
}

pub fn choose(groups: [Text]) -> List<Color> {
  Backdrop.all.map(part => part.color) + List.filled_by(groups.size, group => default_color(group))
}
