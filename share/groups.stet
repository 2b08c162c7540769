// The broad groups that a leader sorts the species into.
pub table Group | label: Str {
  plant         | "Plants"
  fungus        | "Fungi and lichens"
  bird          | "Birds"
  mammal        | "Mammals"
  herptile      | "Reptiles and amphibians"
  fish          | "Fish"
  insect        | "Insects"
  other         | "Other life"
}
