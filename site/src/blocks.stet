// Draws the blocks.
import ./layout { Spot, column_height, column_width }
import ./mat { Mat, Move }
import ./places { Place }

// The blocks that remain in one column.
pub view Pile(mat: Mat, place: Place, latest: Move?) {
  live count = mat.remaining.at(place)
  live drawn = layout.drawn(mat, place)

  <svg class="pile" viewBox="0 0 {column_width} {column_height}" aria-hidden="true">
    for index in 0..@drawn {
      <LaidBlock
        place={place}
        at={layout.spot(place, index, @drawn)}
        arrival={layout.arrival(mat, latest, place, index)}
      />
    }
    if @count > @drawn {
      <text class="more" x={column_width / 2} y={column_height - 4}>
        "and {@count - @drawn} more"
      </text>
    }
  </svg>
}

view LaidBlock(place: Place, at: Spot, arrival: Spot) {
  // This is kept from when the block appears, so that a later move doesn't change its flight.
  var from = arrival

  <g class="spot" style.translate="{at.x}px {at.y}px">
    <g class="block" style.--from-x="{@from.x}px" style.--from-y="{@from.y}px">
      <Faces place={place}/>
    </g>
  </g>
}

pub view LooseBlock(place: Place) {
  live shape = layout.shape(place)

  <svg class="place-{place.name}" width={@shape.width} height={@shape.height} aria-hidden="true">
    <Faces place={place}/>
  </svg>
}

view Faces(place: Place) {
  live shape = layout.shape(place)

  <path class="outline" d={@shape.outline}/>
  <path class="shade" d={@shape.shade}/>
  <path class="grooves" d={@shape.grooves}/>
}
