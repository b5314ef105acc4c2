// The books that the librarians have to hand.
import random

pub const max_length = 40

pub type Length = Int where 1 <= it <= max_length  // In centimeters.
pub type Weight = Int where 1 <= it <= 9           // In hundreds of grams.

// A book's weight is spread evenly, so its center of weight is at half its length.
pub data Book { length: Length, weight: Weight }

pub table Title | text: Str             | weight: Weight {
  haiku         | "Haiku for Mondays"   | 1
  exciting      | "Exciting Fines"      | 1
  moths         | "Know Your Moths"     | 2
  whispering    | "Advanced Whispering" | 2
  soups         | "Soups of the North"  | 3
  bookmarks     | "Lost Bookmarks"      | 3
  butler        | "The Butler Did It"   | 4
  tides         | "Tide Tables, 1974"   | 4
  gravity       | "Gravity: A Warning"  | 5
  pisa          | "A Weekend in Pisa"   | 5
  dust          | "A History of Dust"   | 6
  whales        | "Yet More Whales"     | 6
  bricks        | "The Joy of Bricks"   | 7
  minutes       | "Council Minutes"     | 7
  war           | "War and More War"    | 8
  anvils        | "Anvils in Color"     | 8
  tax           | "Tax Law, Abridged"   | 9
  index         | "Index of Indexes"    | 9
}

pub data Volume { title: Title, length: Length }

pub fn Volume.book(self) -> Book { Book { length: @length, weight: @title.weight } }

// Deals different titles, which tend to get longer. If the longest came early, its record would
// stand for the rest of the game.
pub fn deal(seed: Int, count: Size) -> List<Volume> {
  require count <= 15
  claim result.size == count

  var rng = random.new(seed), volumes = List<Volume>()
  for position, title in rng.sample(Title.all, count) {
    volumes.push(Volume { title, length: 6 + 2 * position + rng.below(5) })
  }

  volumes
}

test "a deal has no title twice, and its seed repeats it" (seed: Int) {
  volumes = deal(seed, 15)
  expect Set.of(volumes.map(volume => volume.title)).size == 15
  expect deal(seed, 15) == volumes
}

test "a game's books grow from about 8 cm to about 34" (seed: Int) {
  for position, volume in deal(seed, 14) { expect (volume.length - (8 + 2 * position)).abs() <= 2 }
}

test "each weight from 100 to 900 g is as likely as any other" {
  weight = each(1..=9)
  expect Title.all.count(title => title.weight == weight) * 9 == Title.all.size
}

expect deal(1, 15) != deal(2, 15)
