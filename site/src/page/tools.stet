// The viewer's tools, and which of them is in hand.
import icons

pub table Tool | label: Str | icon: icons.Drawing  | hint: Str {
  look         | "Look"     | icons.hand           | "Drag to look around, and scroll or pinch to zoom in."
  gravel       | "Gravel"   | icons.grip           | "Drag to spread gravel. It slows everyone, and the bands bend toward it."
  straw        | "Straw"    | icons.logs           | "Drag to strew straw. Big ants flounder in it, so the relay's order is wrong."
  sweep        | "Sweep"    | icons.brush_cleaning | "Drag to sweep the ground bare again."
}

pub var chosen = Tool.look

pub fn choose(tool: Tool) { @chosen = tool }
