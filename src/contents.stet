// Residues, sorted out for showing. The server works with sets of them, and what the page does with
// Contents is in site/src/mixing.stet.
import ./carryover { Residue }
import ./state { State }
import ./stock { Allergen, Species }

pub data LotTag { key id: Text, code: Text, supplier: Text, is_queried: Bool }
pub data Contents { species: List<Species>, lots: List<LotTag>, allergens: List<Allergen> }

pub spec fn Contents.lists(self, residue: Residue) -> Bool {
  match residue {
    :species(species) => @species.has(species)
    :lot(id) => any lot in @lots { lot.id == id }
    :allergen(allergen) => @allergens.has(allergen)
  }
}

pub fn describe(db: State, residues: Set<Residue>) -> Contents {
  claim every residue: Residue { result.lists(residue) == residues.has(residue) }

  var lots = List<LotTag>()
  for residue in residues {
    invariant every id: Text {
      (any lot in lots { lot.id == id }) == (residues.has(:lot(id)) and not _rest.has(:lot(id)))
    }

    if residue is :lot(id) { lots.push(lot_tag(db, id)) }
  }

  Contents {
    species: Species.all.filter(it => residues.has(:species(it))),
    lots,
    allergens: Allergen.all.filter(it => residues.has(:allergen(it))),
  }
}

fn lot_tag(db: State, id: Str) -> LotTag {
  lot = db.lots.get(id) else panic("a lot is never removed")
  LotTag { id, code: lot.details.code, supplier: lot.details.supplier, is_queried: lot.is_queried }
}
