// What an earlier version saved of a recipe's lineage.

// Each pair begins with the id of a line that had been up for a verdict.
pub data OldLineage {
  heirs: Set<(Int, Int)> = Set(),         // with the id of a line that had taken its place
  later_names: Set<(Int, Text)> = Set(),  // with the key of a name that it or an heir was given
}
