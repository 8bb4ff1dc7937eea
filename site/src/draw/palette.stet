// The colors that mean something, which the picture and the page's panels share.
import colors { Color }
import shading { Rgb, srgb }
import ../rules/pace { Caste }

// A worker has this color, and so does the husk that falls when it takes a seed.
pub table css_color(caste: Caste) -> Color {
  :tiny   => colors.rgb(0x8f, 0x9b, 0x12)
  :small  => colors.rgb(0xf0, 0x8a, 0x00)
  :medium => colors.rgb(0xdb, 0x2f, 0x3c)
  :large  => colors.rgb(0x8b, 0x3f, 0xc4)
  :giant  => colors.rgb(0x0b, 0x82, 0xa8)
}

const caste_colors: List<Rgb> = Caste.all.map(caste => srgb(css_color(caste).rgba >> 8))

pub fn caste_color(caste: Caste) -> Rgb { caste_colors[Int(caste)] }
