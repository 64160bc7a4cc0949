// The union-find decoder for a whole field. It's told only where the hills are, and gives each
// garden the same repair as Decoder, which is the plain version that the game uses.
import ./field { Edges, Field, Plane, beds }
import ./forest { Forest }
import ./growth { Growth }

// One FieldDecoder can be used for many fields, and keeps its memory between them.
pub type FieldDecoder { field: Field, growth: Box<Growth>, forest: Forest = Forest {} }

pub fn FieldDecoder.new(field: Field) -> FieldDecoder {
  FieldDecoder { field, growth: Growth.boxed(field) }
}

// Clears the hills, and replaces `repair` with the edges that it flipped to do so.
pub fn FieldDecoder.decode(edit self, edit hills: Plane, edit repair: Edges) {
  @forest.begin(@field, hills)
  for bed in 0..beds { @growth.complete(edit @forest, bed) }
  @forest.finish(@field)
  @forest.peel(@field, edit hills, edit repair)
}
