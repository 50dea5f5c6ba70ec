// A puzzle in which a modern town is explained by laying older and older tiles beneath it.
import ./art/layer { Layer }
import ./art/sheet { Sheet }
import ./art/tile_art
import ./founding/atlas { Charter, found }

view Page() {
  live shown = found(Charter { scale: :village, number: 1 })

  <main>
    <tile_art.Definitions/>
    <h1>{@shown.name}</h1>
    <svg class="map" viewBox="-20 -20 840 640">
      <Layer
        atlas={@shown}
        survey={Sheet(@shown)}
        tiles={@shown.town.past.map(column => column.at(:today))}
        era={:today}
      />
    </svg>
  </main>
}
