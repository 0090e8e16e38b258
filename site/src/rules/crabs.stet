// The nine crabs, and what each looks for in a home.
import ./shells { Species }

pub type Feature = weight | opening | shape

// The crabs are listed from the eldest down. Each likes the weight, the opening and the shape of
// its dream shell, and is fussy about one of the three.
pub table Crab | title: Str | dream: Species | fussy_about: Feature {
  duchess      | "Duchess"  | :murex         | :shape
  barnaby      | "Barnaby"  | :turban        | :weight
  marge        | "Marge"    | :miter         | :opening
  otis         | "Otis"     | :moon          | :opening
  clem         | "Clem"     | :wentletrap    | :shape
  fitz         | "Fitz"     | :crown         | :weight
  juno         | "Juno"     | :nerite        | :shape
  wren         | "Wren"     | :auger         | :opening
  pip          | "Pip"      | :conch         | :weight
}

pub fn Crab.likes(self, feature: Feature, species: Species) -> Bool {
  match feature {
    :weight => species.weight == @dream.weight
    :opening => species.opening == @dream.opening
    :shape => species.shape == @dream.shape
  }
}

pub fn Crab.hearts_for(self, feature: Feature, species: Species) -> Int {
  if not @likes(feature, species) { 0 } else if feature == @fussy_about { 2 } else { 1 }
}

// What a crab thinks of a species, whatever its size.
pub fn Crab.taste_for(self, species: Species) -> Int {
  claim 0 <= result <= 4
  claim (result == 4) == (species == @dream)

  @hearts_for(:weight, species) + @hearts_for(:opening, species) + @hearts_for(:shape, species)
}
