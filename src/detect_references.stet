// Chooses the reference that each tile is judged by.
//
// A tile that's much darker than the film elsewhere may be damaged, or just badly lit. So it's
// compared with the nearest film that's trusted, and borrows that if it can't be trusted itself.
part of detect

// What a tile passes on to those beside and below it.
data Lead {
  film: Pixel,        // The nearest trusted film.
  distance: Int = 0,  // How many tiles away that is.
  lamp: F64 = 1.0,    // How bright the lamp is here, compared with there.
  own: Pixel,         // This tile's own quartile.
}

// The distance of a lead that's only the film of the whole scan. No scan has this many tiles.
const nowhere = 1 << 48

fn Lead.reference(self) -> Pixel {
  arrays.map(@film, sample => u16((F64(sample) * @lamp).round().to_int_clamped(0, 65535)))
}

fn infrared_share(pixel: Pixel, other: Pixel) -> F64 { F64(pixel[infrared]) / F64(other[infrared]) }

// Whether just the lamp could make two neighboring tiles differ so.
fn Settings.is_gradual(self, pixel: Pixel, other: Pixel) -> Bool {
  not (@is_beyond_fade(pixel, other) or @is_beyond_fade(other, pixel))
}

// Returns the lead of a tile that shows `own`, by way of one neighbor.
fn Settings.follow(self, neighbor: Lead, own: Pixel) -> Lead {
  reference = neighbor.reference()
  borrowed = Lead { ..neighbor, distance: neighbor.distance + 1, own }
  if @is_opaque(own) { return borrowed }

  // The lamp can fade unseen behind whatever is dark, so the film may be dimmer where that ends.
  is_step_up = @is_beyond_fade(neighbor.own, own)
  is_explained = not @is_darker(own, reference, @fade())
  if is_as_bright(own, reference, @threshold) and (is_explained or is_step_up) {
    return Lead { film: own, own }
  }

  is_past_damage = @is_dirty(neighbor.own, own) and not @is_dirty(own, reference)
  if not (is_explained or is_past_damage) { return borrowed }

  // Dyes explain this tile, but so would a stain, so it isn't trusted. It still shows the lamp
  // fading. It never makes the reference brighter, since the dyes may be thinning out instead.
  change = if @is_gradual(own, neighbor.own) {
    infrared_share(own, neighbor.own)
  } else {
    min(infrared_share(own, reference) / @dye_allowance(own, reference), 1.0)
  }

  Lead { ..borrowed, lamp: min(neighbor.lamp * change, 1.0) }
}

// Returns a lead for each tile of a strip. `film` stands for the whole scan so far, and `above` has
// the leads of the strip above, if there's one.
fn Settings.choose_leads(self, quartiles: [Pixel], film: Pixel, above: [Lead]) -> List<Lead> {
  var leads = List.filled_by(quartiles.size, i => {
    own = quartiles[i]
    if is_as_bright(own, film, @threshold) { return Lead { film: own, own } }
    if above.get(i) is some(upper) {
      @follow(upper, own)
    } else {
      Lead { film, distance: nowhere, own }
    }
  })

  for i in 1..leads.size {
    from_left = @follow(leads[i - 1], quartiles[i])
    if from_left.distance < leads[i].distance { leads[i] = from_left }
  }

  for i in reverse 1..leads.size {
    from_right = @follow(leads[i], quartiles[i - 1])
    if from_right.distance < leads[i - 1].distance { leads[i - 1] = from_right }
  }

  leads
}
