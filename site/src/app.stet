import ./art/dinosaur { Dinosaur, Footprint }
import ./art/head { Mood }
import ./rules/species { Species }

view Page() {
  <main>
    <h1>"The Dinosaur Commute"</h1>
    for species in Species.all {
      <svg viewBox="-250 -250 500 400" width="310" role="img" aria-label={species.commuter}>
        <Footprint class="footprint coat-{species.name}" cells={species.shape()}/>
        <Dinosaur species={species} mood={Mood.all[Int(species) % Mood.all.size]}/>
      </svg>
    }
  </main>
}
