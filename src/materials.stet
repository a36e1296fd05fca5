// The sticks and cardboard that a mobile is made from, and what pieces of them weigh.

pub type StickLength = Int where 190 <= it <= 600  // in millimeters, before it's cut
pub type TenSticks = Int where 0 <= it <= 300      // in grams
pub type CardWeight = Int where 200 <= it <= 1500  // in grams per square meter

// A bamboo skewer and a cereal box.
pub const usual_stick_length = 300
pub const usual_card_weight = 450

// Sticks that weren't weighed are taken to be 5 g per meter.
pub data Materials {
  stick_length: StickLength = usual_stick_length,
  ten_sticks: TenSticks? = none,
  card_weight: CardWeight = usual_card_weight,
}

// A weight's unit is so small that a pixel of cardboard and a millimeter of stick each weigh a
// whole number of them, so nothing is rounded. It depends on the sticks' length.
pub type Weight = i128

spec fn Materials.gram(self) -> Int { 2880 * 2880 * 1_000_000 * @stick_length }

// What ten uncut sticks weigh, in hundredths of a gram.
pub fn Materials.ten_sticks_centigrams(self) -> Int {
  if @ten_sticks is some(grams) { 100 * grams } else { 5 * @stick_length }
}

pub fn Materials.ten_sticks_grams(self) -> F64 { F64(@ten_sticks_centigrams()) / 100.0 }

pub fn Materials.weigh_card(self, pixels: Int) -> Weight {
  // An inch is 576 pixels, and a meter is 10,000 / 254 inches.
  claim result * (576 * 10_000) * (576 * 10_000) == pixels * 254 * 254 * @card_weight * @gram()

  // A pixel is 127 / 2,880 mm wide.
  i128(pixels) * (127 * 127 * @card_weight * @stick_length)
}

pub fn Materials.weigh_stick(self, length: Int) -> Weight {
  claim if @ten_sticks is some(grams) {
    result * 10 * @stick_length == length * grams * @gram()
  } else {
    result * 1000 == length * 5 * @gram()
  }

  i128(length) * (2880 * 2880 * 1000 * @ten_sticks_centigrams())
}
