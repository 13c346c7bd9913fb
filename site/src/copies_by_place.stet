// The copies that a trip or a repair will use, under the places that they come from.
import ./berm { Crate, Place }
import ./marks { VerdictBadge }
import ./plan { Pick }
import ./words

pub view CopiesByPlace(crates: [Crate], picks: [Pick], shows_serials: Bool = false) {
  <dl class="by-place">
    for place in crates.map(crate => Place.crate(crate)) + [Place.indoors] key place {
      <FromPlace place={place} picks={picks} shows_serials={shows_serials}/>
    }
  </dl>
}

view FromPlace(place: Place, picks: [Pick], shows_serials: Bool) {
  here = picks.filter(pick => pick.spare.place == place)

  if here.is_empty() { return }

  <div>
    <dt class.indoors={place == :indoors}>
      if place is :crate(crate) { {crate.label()} } else { "In" }
    </dt>
    for pick in here key pick.spare.serial {
      <dd>
        <span class="part" class.alternative={pick.spare.part != pick.need.part}>
          if shows_serials { <span class="serial number">"#{pick.spare.serial} "</span> }
          {pick.spare.part.label}
        </span>
        if place == :indoors and pick.spare.warm_minutes > 0 {
          <span class="warming">{words.duration(pick.spare.warm_minutes)}</span>
        }
        <VerdictBadge spare={pick.spare}/>
      </dd>
    }
  </div>
}
