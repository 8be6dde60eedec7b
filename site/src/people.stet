// The stall's regulars.

pub type Headwear = cropped | afro | bun | braids | wrap | scarf | kufi | cap | helmet

pub table Person | first_name: Str | headwear: Headwear | skin: Literal | shirt: Literal
    | trim: Literal {
  nakato  | "Nakato"  | :wrap    | "#8a5634" | "#1f9e8c" | "#ffb22e"
  okello  | "Okello"  | :helmet  | "#6b4128" | "#f07f1e" | "#e23d2d"
  amina   | "Amina"   | :scarf   | "#9a6440" | "#7048b8" | "#f08bb1"
  mugisha | "Mugisha" | :cropped | "#7d4d2e" | "#3f83d6" | "#f4efe2"
  sanyu   | "Sanyu"   | :afro    | "#925d39" | "#f2c12e" | "#d9452f"
  musa    | "Musa"    | :kufi    | "#744629" | "#ece5d3" | "#2f9a68"
  akello  | "Akello"  | :braids  | "#6e432a" | "#d9457a" | "#ffd95a"
  kato    | "Kato"    | :cap     | "#8a5634" | "#cf3a30" | "#f4efe2"
  babirye | "Babirye" | :bun     | "#86522f" | "#58a83c" | "#ffe08a"
  opio    | "Opio"    | :cropped | "#694026" | "#e6a817" | "#23304f"
  kabasa  | "Kabasa"  | :wrap    | "#9a6440" | "#d8552b" | "#58b7e8"
  wasswa  | "Wasswa"  | :helmet  | "#80502f" | "#9ac42d" | "#3f83d6"
  namuli  | "Namuli"  | :braids  | "#925d39" | "#28a5c4" | "#ff8a4c"
}

// Each night's queue starts a little further down the list.
pub fn person_at(night: Int, place: Int) -> Person {
  Person.all[((night - 1) * 3 + place) % Person.all.size]
}
