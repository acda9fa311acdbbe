// Every color that depends on what the ground is, for the meadow and for New game's sketch of it.
import ../rules/meadow { Ground }

pub data GroundColors {
  // The cells, the tuft or the glint that some have, and where a preview puts the crumb.
  light: Text,
  dark: Text,
  detail: Text,
  landing: Text,
  // Outside the wall.
  verge: Text,
  verge_tuft: Text,
  // The wall's stones. Each has this hue and at least this lightness, as in CSS's hsl(), and some
  // have a patch of moss or snow.
  stone_hue: Int,
  stone_lightness: F64,
  stone_shadow: Text,
  stone_patch: Text,
  // The sketch has one color for all of the cells, and one for its glints if it has any. These are
  // bare hex digits, since the page's download grows by 5 KB unless the SVG writes the # itself.
  sketch: Literal,
  sketch_glint: Literal?,
}

// The ice is blue and not white, so that the chalk line and the pale markers stand out on it.
pub fn colors_of_ground(ground: Ground) -> GroundColors {
  match ground {
    :grass => GroundColors {
      light: "#a9cf72",
      dark: "#9fc768",
      detail: "#8cb857",
      landing: "#dcebb4",
      verge: "#6a9c48",
      verge_tuft: "#578739",
      stone_hue: 85,
      stone_lightness: 50.0,
      stone_shadow: "#4c7434",
      stone_patch: "#74a04e",
      sketch: "a4cb6d",
      sketch_glint: none,
    }
    :ice => GroundColors {
      light: "#89c7e0",
      dark: "#78bad7",
      detail: "rgb(255 255 255 / 0.5)",
      landing: "#d3edf6",
      verge: "#dde9f1",
      verge_tuft: "#b0c4cf",
      stone_hue: 205,
      stone_lightness: 66.0,
      stone_shadow: "#a3b9c9",
      stone_patch: "#f7fbfe",
      sketch: "8ac7df",
      sketch_glint: "e4f4fa",
    }
  }
}

// The barnyards are the same on any ground.
pub const light_straw = "#ecd791"
pub const dark_straw = "#e5cd82"
pub const loose_straw = "#cfae58"
pub const sketch_straw: Literal = "ecd791"
