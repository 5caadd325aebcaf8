// The people of Tamarind Lane, in the order of their houses from left to right.
pub table Neighbor | called: Str  | place: Str        | about: Str {
  lan              | "Auntie Lan" | "the tea stall"   | "Pours the lane's tea, and hears its news."
  quang            | "Mr. Quang"  | "the clock shop"  | "Mends clocks. A widower, and a little deaf."
  mai              | "Mai"        | "the noodle shop" | "Up at four for the broth. Bi's mother."
  duc              | "Duc"        | "the garage"      | "Fixes scooters, and eats a lot of noodles."
  hanh             | "Dr. Hanh"   | "the clinic"      | "The only doctor this side of the river."
  bi               | "Bi"         | "the school gate" | "Mai's daughter, who misses nothing."
}
