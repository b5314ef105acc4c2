// The books that the librarians have to hand.

pub type Length = Int where 1 <= it <= 40  // In centimeters.
pub type Weight = Int where 1 <= it <= 9   // In hundreds of grams.

// A book's weight is spread evenly, so its center of weight is at half its length.
pub data Book { length: Length, weight: Weight }
