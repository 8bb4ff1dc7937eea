// The viewer's tools, and which of them is in hand.
import icons
import ../meadow/crop { Crop }
import ../rules/ant { Habit }

pub table Tool | label: Str | icon: icons.Drawing     | hint: Str {
  look         | "Look"     | icons.hand              | "Tap a trail to study its relay. Drag to look around, and scroll or pinch to zoom."
  gravel       | "Gravel"   | icons.grip              | "Drag to spread gravel. It slows everyone, and the bands bend toward it."
  straw        | "Straw"    | icons.logs              | "Drag to strew straw. Big ants flounder in it, so the relay's order is wrong."
  sweep        | "Sweep"    | icons.brush_cleaning    | "Drag to sweep the ground bare again."
  sow          | "Sow"      | icons.sprout            | "Drag across trails to change their seeds."
  pluck        | "Pluck"    | icons.pipette           | "Tap an ant to put it in the jar, or drag to take many."
  release      | "Release"  | icons.arrow_down_to_dot | "Tap or drag to set the jar's ants down on any trail."
  teach        | "Teach"    | icons.graduation_cap    | "Tap or drag to teach each trail's crew."
}

pub table Packet | label: Str  | crop: Crop        | hint: Str {
  poppy          | "Poppy"     | :only(:poppy)     | "Poppy seeds are the lightest."
  millet         | "Millet"    | :only(:millet)    | "Millet is all that a tiny ant can lift."
  wheat          | "Wheat"     | :only(:wheat)     | "Wheat is too heavy for tiny ants."
  sunflower      | "Sunflower" | :only(:sunflower) | "Sunflower seeds are too heavy for tiny and small ants."
  mixed          | "Mixed"     | :mixed            | "Each size has its own best handovers, so the bands blur."
}

pub table name_of(habit: Habit) -> Str {
  :loner   => "Loner"
  :helper  => "Helper"
  :planner => "Planner"
}

table hint_for(habit: Habit) -> Str {
  :loner   => "Loners neither take nor give a seed."
  :helper  => "Helpers take a seed if they're as fast where they meet."
  :planner => "Planners also have to be as fast over the way home."
}

pub var chosen = Tool.look
pub var packet = Packet.sunflower
pub var habit = Habit.planner

pub live hint = match @chosen {
  :sow => "{@chosen.hint} {@packet.hint}"
  :teach => "{@chosen.hint} {hint_for(@habit)}"
  else => "{@chosen.hint}"
}

pub fn choose(tool: Tool) { @chosen = tool }
pub fn choose_packet(wanted: Packet) { @packet = wanted }
pub fn choose_habit(wanted: Habit) { @habit = wanted }
