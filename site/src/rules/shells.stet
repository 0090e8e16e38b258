// The kinds of shell, and the three things about each that a crab has opinions on.

pub type Weight = light | heavy
pub type Opening = round | narrow
pub type Shape = dome | spire | spiky

// There's one species for each mix of weight, opening and shape.
pub table Species | title: Str   | weight: Weight | opening: Opening | shape: Shape {
  moon            | "Moon Snail" | :light         | :round           | :dome
  turban          | "Turban"     | :heavy         | :round           | :dome
  bubble          | "Bubble"     | :light         | :narrow          | :dome
  nerite          | "Nerite"     | :heavy         | :narrow          | :dome
  wentletrap      | "Wentletrap" | :light         | :round           | :spire
  whelk           | "Whelk"      | :heavy         | :round           | :spire
  auger           | "Auger"      | :light         | :narrow          | :spire
  miter           | "Miter"      | :heavy         | :narrow          | :spire
  star            | "Star Shell" | :light         | :round           | :spiky
  murex           | "Murex"      | :heavy         | :round           | :spiky
  crown           | "Crown"      | :light         | :narrow          | :spiky
  conch           | "Conch"      | :heavy         | :narrow          | :spiky
}

// Crabs don't care about color. It's there so that people can tell shells apart.
pub table Tint | title: Str | hue: Int {
  coral        | "Coral"    | 12
  amber        | "Amber"    | 34
  lemon        | "Lemon"    | 52
  jade         | "Jade"     | 145
  sky          | "Sky"      | 205
  indigo       | "Indigo"   | 238
  violet       | "Violet"   | 280
  rose         | "Rose"     | 338
}

// A shell's size is that of the largest crab that fits in it, in millimeters.
pub data Shell { species: Species, tint: Tint, size: Size }

pub fn Shell.title(self) -> Text { "{@tint.title} {@species.title}" }
