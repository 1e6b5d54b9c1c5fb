// What the browser keeps between visits: the grooves in each die, and the best seal from each.
import json { Json }
import storage
import ../heraldry/commission { Order }
import ../rules/casting { Casting }
import ../rules/die { Die }
import ../rules/grid { Cell }
import ../rules/pour { Blob }
import ../rules/verdict { Verdict }

pub data Grooves { wide: List<Cell> = [], narrow: List<Cell> = [] }
Grooves is Json

fn grooves_of(die: Die) -> Grooves {
  Grooves { wide: die.cells_of(:wide), narrow: die.cells_of(:narrow) }
}

// They're cut again with the tools, so not even a forged save can alter a crest.
pub fn Grooves.cut_into(self, take blank: Die) -> Die {
  blank.engrave(@wide, :wide)
  blank.engrave(@narrow, :narrow)
  blank
}

// Whatever the tools made of a blank die, its grooves make that very die again. So a restored die
// earns just what the kept seal did.
pub proof fn kept_grooves_earn_the_same_seal(die: Die, blank: Die, blob: Blob, par: Int) {
  require die.is_cut_from(blank) and every cut in blank.cuts { not cut.is_groove() }

  spec restored = grooves_of(die).cut_into(blank)
  claim restored == die
  claim if verdict.judge(Casting(die, blob), par) returns kept {
    verdict.judge(Casting(restored, blob), par) == kept
  }
}

pub data KeptSeal { name: Text, grooves: Grooves, verdict: Verdict }
KeptSeal is Json

live drafts = storage.slot("drafts", Map<Text, Grooves>(), from_text: readable_entries<Grooves>)
live cabinet = storage.slot("seals", Map<Text, KeptSeal>(), from_text: possible_seals)

// Damage to one entry mustn't cost the player all the others.
fn readable_entries<T: Json + Owned>(text: Str) -> Map<Text, T>? {
  json.decode_saved<Map<Text, T>>(text) catch _ { return salvage<T>(text) }
}

fn salvage<T: Json + Owned>(text: Str) -> Map<Text, T>? {
  saved = json.parse(text) catch _ { return none }
  var entries = Map<Text, T>()
  for member in try saved.root().as_object() {
    if json.try_decode<T>(member.value.json()) is some(entry) { entries[member.name] = entry }
  }

  entries
}

fn possible_seals(text: Str) -> Map<Text, KeptSeal>? {
  var kept = try readable_entries<KeptSeal>(text)
  kept.retain((_, seal) => seal.verdict.is_possible())
  kept
}

// The best seal for each order's key.
pub live seals = @cabinet.value

pub fn draft_for(key: Str) -> Grooves { @drafts.value.get(key) else Grooves {} }

// A tab that's frozen, or in the back/forward cache, doesn't hear what the others save.
pub fn read_again() {
  @drafts.read_again()
  @cabinet.read_again()
}

pub fn keep_draft(key: Str, die: Die) { @drafts.change(all => all[key] = grooves_of(die)) }

pub fn offer_seal(order: Order, cast: Casting, par: Int) {
  seal = seal_to_keep(order, cast, par) else return
  @cabinet.change(all => {
    if all.get(order.key) is some(best) and not seal.verdict.beats(best.verdict) { return }
    all[order.key] = seal
  })
}

// A trial isn't kept, since its grooves wouldn't earn that seal again.
fn seal_to_keep(order: Order, cast: Casting, par: Int) -> KeptSeal? {
  claim (result is not none) == (cast.warmed_at is none and verdict.judge(cast, par).stars > 0)

  judged = verdict.judge(cast, par)
  if cast.is_trial() or judged.stars == 0 { return none }
  KeptSeal { name: order.name, grooves: grooves_of(cast.die), verdict: judged }
}
