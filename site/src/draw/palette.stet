// The colors that mean something, which the picture and the page's panels share.
import shading { Rgb, srgb }
import ../rules/pace { Caste }

// A worker has this color, and so does the husk that falls when it takes a seed.
table caste_hex(caste: Caste) -> u32 {
  :tiny   => 0x8f9b12
  :small  => 0xf08a00
  :medium => 0xdb2f3c
  :large  => 0x8b3fc4
  :giant  => 0x0b82a8
}

const caste_colors: List<Rgb> = Caste.all.map(caste => srgb(caste_hex(caste)))

pub fn caste_color(caste: Caste) -> Rgb { caste_colors[Int(caste)] }
