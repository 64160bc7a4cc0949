// The union-find decoder for a whole field. It's told only where the hills are, and gives each
// garden the same repair as Decoder, which is the plain version that the game uses.
//
// Nothing is proved about how it finds a repair. Instead, a proved test decides whether that clears
// the hills, and if it ever didn't, Decoder would do the field again.
import ../garden/torus { Torus }
import ../garden/tunnels { Tunnels }
import ../plain_decoder/decoder { Decoder }
import ../practice/field { Edges, Field, Plane, beds, empty_plane, plain_repair_has_the_hills }
import ./forest { Forest }
import ./growth { BedGrowth, Growth }

// One FieldDecoder can be used for many fields, and keeps its memory between them.
pub type FieldDecoder<room> {
  pub readonly field: Field<room>,
  growth: BedGrowth<room>,
  forest: Forest<room> = Forest<room> {},
  hills_left: Plane<room> = empty_plane<room>(),
}

pub inline fn FieldDecoder.new<room>(field: Field<room>) -> FieldDecoder<room> {
  FieldDecoder { field, growth: Growth(field) }
}

// Replaces `repair` with one that clears the hills.
pub fn FieldDecoder.decode(edit self, hills: Plane<room>, edit repair: Edges<room>) {
  claim @field == old @field and @field.are_hills_of(repair, hills)

  @propose(hills, edit repair)
  if not @field.has_hills(repair, hills) { decode_in_turn(@field, hills, edit repair) }
}

fn FieldDecoder.propose(edit self, hills: Plane<room>, edit repair: Edges<room>) {
  @forest.begin(@field, hills)
  for bed in 0..beds { @growth.complete(edit @forest, bed) }
  @forest.finish(@field)
  for row in 0..@field.side { @hills_left[row] = hills[row] }
  @forest.peel(@field, edit @hills_left, edit repair)
}

fn decode_in_turn<room>(field: Field<room>, hills: Plane<room>, edit repair: Edges<room>) {
  claim field.are_hills_of(repair, hills)

  var decoder = Decoder(Torus { side: field.side }), repairs = List<Tunnels>()
  for garden in 0..field.garden_count() {
    invariant decoder.torus.side == field.side and repairs.size == garden
    invariant every done, plain in repairs {
      plain.torus.side == field.side and every spot in 0..plain.torus.spot_count() {
        plain.has_hill(spot) == field.is_marked(hills, done, spot / field.side, spot % field.side)
      }
    }

    repairs.push(decoder.decode(field.list_spots(hills, garden)))
  }

  repair.replace(field, repairs)
  prove every garden in 0..field.garden_count() {
    every row in 0..field.side {
      every column in 0..field.side {
        field.is_marked(hills, garden, row, column) == field.has_hill(repair, garden, row, column)
      }
    }
  } by {
    plain_repair_has_the_hills(field, repair, hills, garden, repairs[garden], row, column)
  }
}
