// What can go on a stand. The figures are planning estimates for ripe produce in a warm shop.
import json { Json }

pub type Millimeters = Int where 1 <= it <= 400
pub type Percent = Int where 0 <= it <= 100

// Mist rots `dry` produce, and keeps `thirsty` produce for longer.
pub type Water = dry | either | thirsty

// Ethylene is the gas by which ripening fruit ages its neighbors. A produce may give it off, and
// may be aged by it.
pub type Gas = no_gas | weak | strong
pub type AgedBy = nothing | strong_gas | any_gas

// `slate` is the name that the shopper reads.
pub table Produce | label: Str  | slate: Str   | water: Water | gas: Gas | aged_by: AgedBy {
  peaches         | "Peaches"   | "Pêches"     | :dry         | :weak    | :strong_gas
  apricots        | "Apricots"  | "Abricots"   | :dry         | :weak    | :strong_gas
  figs            | "Figs"      | "Figues"     | :dry         | :weak    | :nothing
  melons          | "Melons"    | "Melons"     | :either      | :weak    | :nothing
  apples          | "Apples"    | "Pommes"     | :either      | :strong  | :nothing
  pears           | "Pears"     | "Poires"     | :either      | :strong  | :any_gas
  bananas         | "Bananas"   | "Bananes"    | :dry         | :strong  | :any_gas
  kiwis           | "Kiwis"     | "Kiwis"      | :either      | :no_gas  | :any_gas
  lemons          | "Lemons"    | "Citrons"    | :either      | :no_gas  | :nothing
  tomatoes        | "Tomatoes"  | "Tomates"    | :dry         | :weak    | :nothing
  avocados        | "Avocados"  | "Avocats"    | :either      | :strong  | :any_gas
  peppers         | "Peppers"   | "Poivrons"   | :either      | :no_gas  | :nothing
  eggplants       | "Eggplants" | "Aubergines" | :either      | :no_gas  | :any_gas
  cucumbers       | "Cucumbers" | "Concombres" | :either      | :no_gas  | :any_gas
  lettuces        | "Lettuces"  | "Laitues"    | :thirsty     | :no_gas  | :any_gas
  carrots         | "Carrots"   | "Carottes"   | :thirsty     | :no_gas  | :any_gas
  radishes        | "Radishes"  | "Radis"      | :thirsty     | :no_gas  | :nothing
  onions          | "Onions"    | "Oignons"    | :dry         | :no_gas  | :nothing
}

Produce is Json

// One piece as it lies in a crate. `height` is what a layer adds to a pile, and `bears` is the
// deepest pile that leaves the bottom layer unharmed. A bunch of radishes is one piece.
pub data Piece {
  width: Millimeters,
  length: Millimeters,
  height: Millimeters,
  bears: Millimeters,
  grams: Size,
}

pub fn Produce.piece(self) -> Piece {
  match self {
    :peaches => Piece { width: 72, length: 72, height: 60, bears: 150, grams: 150 }
    :apricots => Piece { width: 50, length: 50, height: 40, bears: 120, grams: 55 }
    :figs => Piece { width: 58, length: 62, height: 50, bears: 95, grams: 60 }
    :melons => Piece { width: 125, length: 125, height: 105, bears: 350, grams: 950 }
    :apples => Piece { width: 75, length: 75, height: 65, bears: 320, grams: 170 }
    :pears => Piece { width: 72, length: 95, height: 60, bears: 210, grams: 180 }
    :bananas => Piece { width: 150, length: 55, height: 40, bears: 160, grams: 150 }
    :kiwis => Piece { width: 70, length: 55, height: 45, bears: 210, grams: 90 }
    :lemons => Piece { width: 75, length: 62, height: 55, bears: 330, grams: 120 }
    :tomatoes => Piece { width: 72, length: 72, height: 55, bears: 190, grams: 140 }
    :avocados => Piece { width: 72, length: 98, height: 60, bears: 160, grams: 200 }
    :peppers => Piece { width: 85, length: 98, height: 70, bears: 260, grams: 190 }
    :eggplants => Piece { width: 150, length: 80, height: 70, bears: 240, grams: 300 }
    :cucumbers => Piece { width: 280, length: 50, height: 45, bears: 260, grams: 380 }
    :lettuces => Piece { width: 148, length: 130, height: 100, bears: 250, grams: 320 }
    :carrots => Piece { width: 150, length: 40, height: 35, bears: 350, grams: 100 }
    :radishes => Piece { width: 98, length: 130, height: 55, bears: 200, grams: 250 }
    :onions => Piece { width: 72, length: 72, height: 60, bears: 400, grams: 140 }
  }
}

// How a produce trades: the hours that it lasts on a stand, the pieces that it usually sells in a
// day, and how many pieces shoppers bruise for each hundred that they buy.
pub data Habits { life: Size, daily_sales: Size, bruising: Percent }

pub fn Produce.habits(self) -> Habits {
  match self {
    :peaches => Habits { life: 36, daily_sales: 140, bruising: 4 }
    :apricots => Habits { life: 36, daily_sales: 180, bruising: 3 }
    :figs => Habits { life: 24, daily_sales: 24, bruising: 5 }
    :melons => Habits { life: 72, daily_sales: 30, bruising: 2 }
    :apples => Habits { life: 240, daily_sales: 120, bruising: 1 }
    :pears => Habits { life: 72, daily_sales: 50, bruising: 3 }
    :bananas => Habits { life: 60, daily_sales: 130, bruising: 3 }
    :kiwis => Habits { life: 144, daily_sales: 50, bruising: 1 }
    :lemons => Habits { life: 240, daily_sales: 40, bruising: 0 }
    :tomatoes => Habits { life: 60, daily_sales: 130, bruising: 3 }
    :avocados => Habits { life: 54, daily_sales: 45, bruising: 6 }
    :peppers => Habits { life: 96, daily_sales: 36, bruising: 1 }
    :eggplants => Habits { life: 60, daily_sales: 20, bruising: 2 }
    :cucumbers => Habits { life: 72, daily_sales: 36, bruising: 1 }
    :lettuces => Habits { life: 20, daily_sales: 30, bruising: 3 }
    :carrots => Habits { life: 72, daily_sales: 110, bruising: 0 }
    :radishes => Habits { life: 20, daily_sales: 18, bruising: 2 }
    :onions => Habits { life: 480, daily_sales: 70, bruising: 0 }
  }
}
