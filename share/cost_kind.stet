// What the office may pay for a house without its owner's approval. There's no "other", which would
// be a way round approving a repair.
pub table CostKind | label: Str {
  property_tax     | "Property tax"
  insurance        | "Insurance"
  utilities        | "Utilities"
  association_dues | "Association dues"
}
