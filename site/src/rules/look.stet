// What can be seen of a mushroom. The drawings show all of a Look, and the key asks about nothing
// else.

pub type Shape = rounded | pointed | flat | tall
pub type Color = scarlet | amber | violet | blue | ivory | brown
pub type Marks = plain | spotted | banded | streaked
pub type Stem = bare | ringed
pub type Foot = slender | swollen
pub type Texture = gills | pores | teeth | ripples
pub type Tint = cream | pink | sooty

// What shows while the mushroom stands upright.
pub data Top { shape: Shape, color: Color, marks: Marks, stem: Stem, foot: Foot }

// What shows only once its cap is tilted.
pub data Underside { texture: Texture, tint: Tint }

pub data Look { top: Top, underside: Underside }

pub table Feature | part: Str | question: Str                        | is_underneath: Bool {
  shape           | "Cap"     | "What shape is the cap?"             | false
  marks           | "Cap"     | "How is the cap marked?"             | false
  stem            | "Stem"    | "Is there a ring on the stem?"       | false
  foot            | "Foot"    | "What is the foot of the stem like?" | false
  color           | "Cap"     | "What color is the cap?"             | false
  texture         | "Beneath" | "What is under the cap?"             | true
  tint            | "Beneath" | "What color is the underside?"       | true
}

// One way that a feature can be, such as a pointed cap.
pub type Trait =
  | shape(Shape)
  | marks(Marks)
  | stem(Stem)
  | foot(Foot)
  | color(Color)
  | texture(Texture)
  | tint(Tint)

pub fn Look.trait_of(self, feature: Feature) -> Trait {
  claim result.feature() == feature

  match feature {
    :shape => :shape(@top.shape)
    :marks => :marks(@top.marks)
    :stem => :stem(@top.stem)
    :foot => :foot(@top.foot)
    :color => :color(@top.color)
    :texture => :texture(@underside.texture)
    :tint => :tint(@underside.tint)
  }
}

pub fn Look.has(self, wanted: Trait) -> Bool { @trait_of(wanted.feature()) == wanted }

// The same look, but for one trait.
pub fn Look.given(self, changed: Trait) -> Look {
  claim result.has(changed)

  var look = self
  match changed {
    :shape(shape) => look.top.shape = shape
    :marks(marks) => look.top.marks = marks
    :stem(stem) => look.top.stem = stem
    :foot(foot) => look.top.foot = foot
    :color(color) => look.top.color = color
    :texture(texture) => look.underside.texture = texture
    :tint(tint) => look.underside.tint = tint
  }

  look
}

// A feature in which two different looks differ. It's underneath only if their tops are alike.
pub fn Look.difference(self, other: Look) -> Feature {
  require self != other
  claim @trait_of(result) != other.trait_of(result)
  claim result.is_underneath == (@top == other.top)

  if @top.shape != other.top.shape { return :shape }
  if @top.marks != other.top.marks { return :marks }
  if @top.stem != other.top.stem { return :stem }
  if @top.foot != other.top.foot { return :foot }
  if @top.color != other.top.color { return :color }
  if @underside.texture != other.underside.texture { :texture } else { :tint }
}

pub fn Trait.feature(self) -> Feature {
  match self {
    :shape(_) => :shape
    :marks(_) => :marks
    :stem(_) => :stem
    :foot(_) => :foot
    :color(_) => :color
    :texture(_) => :texture
    :tint(_) => :tint
  }
}

// The trait as an answer to its feature's question.
pub fn Trait.word(self) -> Text {
  match self {
    :shape(shape) => shape.name
    :marks(marks) => marks.name
    :stem(stem) => stem.name
    :foot(foot) => foot.name
    :color(color) => color.name
    :texture(texture) => texture.name
    :tint(tint) => tint.name
  }
}

// No two traits go by the same word.
claim every a: Trait {
  every b: Trait { a == b or a.word() != b.word() }
}

// The trait as it would follow "It has".
pub fn Trait.phrase(self) -> Text {
  word = @word()
  article = if word[0] is 'a' | 'i' { "an" } else { "a" }
  match @feature() {
    :shape | :marks | :color => "{article} {word} cap"
    :stem => "a {word} stem"
    :foot => "a {word} foot"
    :texture => "{word} under the cap"
    :tint => "a {word} underside"
  }
}

expect Trait.color(:amber).phrase() == "an amber cap"
expect Trait.texture(:pores).phrase() == "pores under the cap"
expect Trait.shape(:tall).phrase() == "a tall cap"
expect Trait.stem(:ringed).phrase() == "a ringed stem"
expect Trait.foot(:swollen).phrase() == "a swollen foot"
expect Trait.tint(:pink).phrase() == "a pink underside"
