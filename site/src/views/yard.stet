// The saw, the mixer and the van, and the tilers who go between them and the floor.
import ../replay
import ../rules/words
import ./sheet { Sheet, disc_radius, rim_width }
import ./whereabouts { Station, station_on }

pub view Yard(paper: Sheet) {
  for station in Station.all {
    place = station_on(paper, station)
    <g class="station" transform="translate({place.x} {place.y})">
      <text y="-32">{station.label}</text>
      <Sketch station={station}/>
    </g>
  }
}

view Sketch(station: Station) {
  match station {
    :saw => {
      <path d="M -26 8 H 26 M -20 8 V 22 M 20 8 V 22 M -14 8 A 15 15 0 1 1 14 8"/>
      <circle cy="2" r="2.5"/>
    }
    :mixer => <path d="M -16 -4 H 16 L 12 22 H -12 Z M 0 14 V -18 m -9 0 h 18 M -6 10 l 12 7 v -7 l -12 7 Z"/>
    :van => {
      <path d="M -27 15 V -12 H 12 L 21 1 L 27 4 V 15 Z M 6 -12 V 1 H 21"/>
      <circle cx="-14" cy="15" r="6"/>
      <circle cx="15" cy="15" r="6"/>
    }
  }
}

pub view Markers(paper: Sheet) {
  crew = replay.today.job.crew

  for marker in whereabouts.markers(replay.today, paper, replay.now, replay.finding?.laid) {
    <g
      class="marker"
      data-name={crew[marker.tiler].name}
      transform="translate({marker.at.x.to_fixed(1)} {marker.at.y.to_fixed(1)})"
    >
      <Disc sign={words.markers(crew)[marker.tiler]}/>
    </g>
  }
}

// A marker by itself, to go beside a tiler's name.
pub view MarkerIcon(sign: Char, ...svg) {
  (corner, side) = (-disc_radius, 2.0 * disc_radius)

  <svg viewBox="{corner} {corner} {side} {side}" role="img" aria-label="Marker {sign}" ...>
    <Disc sign={sign}/>
  </svg>
}

view Disc(sign: Char) {
  <g class="disc"><circle r={disc_radius} stroke-width={rim_width}/><text>"{sign}"</text></g>
}
