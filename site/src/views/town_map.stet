// The town, seen from above.
import ../art/layout { position }
import ../rules/parties { Party }
import ./cake { Cake }
import ./scenery { Scenery }
import ./stall { Stall }

pub view TownMap(party: Party) {
  live town = party.town

  <svg
    id="map"
    viewBox="0 0 {layout.width} {layout.height}"
    role="group"
    aria-label="Map of {party.place}"
  >
    <Scenery town={@town}/>
    for corner, booth in @town.booths {
      <Stall booth={booth} at={position(@town, corner)}/>
    }
    <g transform="translate({position(@town, @town.cake).svg()}) translate(0 28) scale(0.54)">
      <Cake candles={party.birthday.candles}/>
    </g>
  </svg>
}
