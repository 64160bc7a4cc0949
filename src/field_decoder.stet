// The union-find decoder for a whole field. It's told only where the hills are, and gives each
// garden the same repair as Decoder, which is the plain version that the game uses.
import ./field { Edges, Field, Plane, beds }
import ./forest { Forest }
import ./growth { BedGrowth, Growth }

// One FieldDecoder can be used for many fields, and keeps its memory between them.
pub type FieldDecoder<room> {
  field: Field<room>,
  growth: BedGrowth<room>,
  forest: Forest<room> = Forest<room> {},
}

pub inline fn FieldDecoder.new<room>(field: Field<room>) -> FieldDecoder<room> {
  FieldDecoder { field, growth: Growth(field) }
}

// Clears the hills, and replaces `repair` with the edges that it flipped to do so.
pub fn FieldDecoder.decode(edit self, edit hills: Plane<room>, edit repair: Edges<room>) {
  @forest.begin(@field, hills)
  for bed in 0..beds { @growth.complete(edit @forest, bed) }
  @forest.finish(@field)
  @forest.peel(@field, edit hills, edit repair)
}
