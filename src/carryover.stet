// The words for what passes from one batch to another. src/meaning.stet has the rule.
import ./stock { Allergen, Species }

// Something that a run leaves behind. A lot goes by its id.
pub type Residue = species(Species) | lot(Text) | allergen(Allergen)

// What a batch is made with comes only by tub. What it picks up may come through a grinder too.
pub type Route = by_tub | any_way

// How a batch stands to an ingredient. One that both used it and followed it has `used` it.
pub type Exposure = used | followed | clear
