// The people of Tamarind Lane, in the order of their houses from left to right.
pub table Neighbor | called: Str  | possessive: Str | place: Str        | about: Str {
  lan              | "Auntie Lan" | "her"           | "the tea stall"   | "Hears all the news."
  quang            | "Mr. Quang"  | "his"           | "the clock shop"  | "A widower, and a bit deaf."
  mai              | "Mai"        | "her"           | "the noodle shop" | "Up at four. Bi's mother."
  duc              | "Duc"        | "his"           | "the garage"      | "Eats a lot of noodles."
  hanh             | "Dr. Hanh"   | "her"           | "the clinic"      | "Never sits down."
  bi               | "Bi"         | "her"           | "the school gate" | "A child. Misses nothing."
}
