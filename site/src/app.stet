import ./dog/build { Breed }
import ./dog/figure { Figure }
import ./dog/pose { Nap }

view Page() {
  <main>
    for breed in Breed.all {
      for nap in Nap.all {
        <svg
          viewBox="-100 -70 190 140"
          width="420"
          role="img"
          aria-label="{breed.label}: {nap.label}"
        >
          for index, outline in Figure(breed.build, nap.pose()).outlines() key index {
            <path d={outline.path()} fill="tan" stroke="black" stroke-width="0.4"/>
          }
        </svg>
      }
    }
  </main>
}
