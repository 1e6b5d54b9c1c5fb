// Tells the player how each hollow stands, and what the seal is worth.
import ../heraldry/arms { Hollow }
import ../rules/blame { Flaw }
import ../rules/casting { Casting }
import ../rules/checklist
import ../rules/report
import ../rules/verdict { Verdict, passing_percent }
import ../state/engraving

pub view Checklist(hollows: [Hollow]) {
  <ul class="hollows" aria-label="Hollows">
    for hollow in hollows key hollow.name {
      readiness = checklist.readiness(engraving.die, hollow.cells)
      <HollowRow name={hollow.name} words={readiness.words} is_good={readiness == :joined}/>
    }
  </ul>
}

pub view Findings(hollows: [Hollow], cast: Casting) {
  <ul class="hollows" aria-label="Hollows">
    for hollow in hollows key hollow.name {
      is_full = report.worst_flaw(cast, hollow.cells) is none
      <HollowRow name={hollow.name} words={report.outcome(cast, hollow.cells)} is_good={is_full}/>
    }
  </ul>
}

view HollowRow(name: Str, words: Str, is_good: Bool) {
  <li class.good={is_good}><span>"{name} "</span><em>{words}</em></li>
}

table title_for(stars: Int) -> Str {
  3    => "A masterwork"
  2    => "A flawless seal"
  1    => "It will serve"
  else => "A miscast"
}

table remedy_for(flaw: Flaw) -> Str {
  :no_runner   => "Every hollow needs a groove that leads back to the well."
  :trapped_air => "Wax plugs each vent that it reaches, so vent the corners that fill last."
  :ran_out     => "Grooves hold wax too, and wide vents spill it. Cut less, and keep vents narrow."
  :too_cold    => "Wax cools as it travels. Make its runners wide, and its journey short."
}

fn advice(judged: Verdict, flaw: Flaw?, par: Int) -> Text {
  match flaw {
    some(kind) if judged.stars == 0 => "It takes {passing_percent}% to pass. {remedy_for(kind)}"
    some(kind) => remedy_for(kind)
    none if judged.scars > par =>
      "Lose {(judged.scars - par).with_noun("scar", "scars")} for the third star."
    none if judged.scars == par => "You have matched the master."
    none => "That's cleaner than the master's own."
  }
}

pub view Judgment(cast: Casting, par: Int) {
  judged = verdict.judge(cast, par)

  <section class="judgment">
    <h3>"{title_for(judged.stars)} " <Stars count={judged.stars}/></h3>
    <p class="measure">
      "{judged.percent}% of the crest filled, with {judged.scars.with_noun("scar", "scars")}. Par is {par}."
    </p>
    <p class="muted advice">{advice(judged, report.worst_flaw(cast, cast.flaws.keys()), par)}</p>
    if cast.is_trial() {
      <p class="trial">"A warmed pour is a trial, and isn't kept."</p>
    }
  </section>
}

pub view Stars(count: Int) {
  <span class="stars" role="img" aria-label="{count} of 3 stars">
    for star in 1..=3 {
      if star <= count { "★" } else { "☆" }
    }
  </span>
}
