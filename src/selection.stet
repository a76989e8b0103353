// Picks out some of a frame's blobs, and numbers them as if the others weren't there.
import ./blobs { Blobs }
import ./lists { are_rising }

// `blobs` has the chosen ones, in order. `places` has each blob's place in that list, if it has
// one.
pub type Selection { pub readonly blobs: List<Size>, pub readonly places: List<Size?> }
  claim every place, blob in @blobs { blob < @places.size and @places[blob] == place }
  claim every blob, found in @places {
    if found is some(place) { place < @blobs.size and @blobs[place] == blob }
  }
  claim are_rising(@blobs)

pub fn Selection.of(is_chosen: [Bool]) -> Selection {
  claim result.places.size == is_chosen.size
  claim every blob, place in result.places { (place is not none) == is_chosen[blob] }

  var chosen = List<Size>(), places = List<Size?>.filled(is_chosen.size, none)
  for blob in 0..is_chosen.size {
    if not is_chosen[blob] { continue }
    places[blob] = chosen.size
    chosen.push(blob)
  }

  Selection { blobs: chosen, places }
}

pub fn Selection.leaves_out(self, blob: Size) -> Bool { @places.get(blob) is some(none) }

// The places of those of these blobs that were chosen.
pub fn Selection.places_of(self, blobs: [Size]) -> List<Size> {
  proved require are_rising(blobs) and every blob in blobs { blob < @places.size }

  claim are_rising(result) and every place in result { place < @blobs.size }
  claim every place, blob in @blobs { result.has(place) == blobs.has(blob) }

  blobs.filter_map(blob => @places[blob])
}

// The frame as it would be if the other blobs' cells were empty.
pub spec fn Selection.applied_to(self, frame: Blobs) -> Blobs {
  Blobs {
    owners: frame.owners.map(owner => @place_of(owner)),
    members: @blobs.map(blob => frame.members.get(blob) else []),
  }
}

spec fn Selection.place_of(self, owner: Size?) -> Size? {
  if owner is some(blob) and blob < @places.size { @places[blob] } else { none }
}
