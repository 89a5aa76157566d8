import ./art/dog_picture
import ./dog/build { Breed }
import ./dog/coat { Coloring }
import ./dog/figure { Figure }
import ./dog/pose { Nap }
import ./views/drawing { Drawing }

const dogs: List<(Breed, Coloring)> = [
  (:greyhound, :brindle), (:whippet, :cow), (:podenco, :red), (:dachshund, :tuxedo),
]

view Page() {
  <main>
    for (breed, coloring) in dogs key breed {
      for nap in Nap.all {
        <svg
          viewBox="-105 -65 190 130"
          width="520"
          role="img"
          aria-label="{breed.label}: {nap.label}"
        >
          <rect x="-105" y="-65" width="190" height="130" fill="#9bb8ad"/>
          <Drawing
            group="dog"
            number={Int(breed) * 6 + Int(nap)}
            picture={dog_picture.paint(Figure(breed.build, nap.pose()), coloring.coat)}
          />
        </svg>
      }
    }
  </main>
}
