// Names for the citizens.

// These are short, so that they fit on a grain.
const given_names: List<Text> = [
  "Ada", "Bram", "Cleo", "Dov", "Elke", "Finn", "Gus", "Hana", "Ivo", "Juno", "Kit", "Lars", "Mina",
  "Nell", "Otto", "Pia", "Quin", "Rosa", "Sven", "Tova", "Una", "Vic", "Wren", "Xan", "Yara", "Zeb",
  "Arlo", "Bea", "Cyr", "Dara", "Emil", "Faye", "Gwen", "Hugo", "Ines", "Jory", "Kai", "Lena",
  "Milo", "Nico", "Opal", "Pax", "Remy", "Sami", "Thea", "Ugo", "Vera", "Wim", "Yuri", "Zora",
  "Anya", "Bo", "Cass", "Dina", "Ezra", "Fern", "Gil", "Hedy", "Iris", "Joss", "Kofi", "Lux", "Mae",
  "Noor", "Odo", "Peg", "Rafa", "Suki", "Teo", "Ulla", "Vida", "Walt", "Yael", "Zia", "Abe", "Beth",
  "Cato", "Dora", "Edda", "Fox", "Gia", "Hal", "Ida", "Jun", "Kira", "Leo", "Mabs", "Ned", "Oona",
  "Pim", "Ruth", "Saul", "Tess", "Uri", "Vito", "Wyn", "Zane",
]

const family_names: List<Text> = [
  "Ferrite", "Anvil", "Cobalt", "Lattice", "Bellows", "Pewter", "Facet", "Ingot", "Nickel", "Tongs",
  "Copper", "Spinel", "Ember", "Billet", "Sterling", "Cinder", "Garnet", "Bloom", "Temper", "Flint",
  "Bronze", "Prism", "Rivet",
]

// The lists' sizes have no common factor, so every pair comes up before any is repeated.
const pair_count = given_names.size * family_names.size

pub fn given(number: Size) -> Text { given_names[number % given_names.size] }

// No two numbers have the same full name.
pub fn full(number: Size) -> Text {
  name = "{given(number)} {family_names[number % family_names.size]}"
  generation = number / pair_count + 1
  if generation == 1 { name } else { "{name} {generation}" }
}

expect full(0) == "Ada Ferrite" and full(pair_count) == "Ada Ferrite 2"
expect Set.of(List.filled_by(3 * pair_count, number => full(number))).size == 3 * pair_count
