// Stage 2: decides which tiles' candidates to trust, and what the other tiles borrow.
//
// A tile that's much darker than the film elsewhere may be damaged, or just badly lit. A pale one
// may be film or bare light. So each is compared with the nearest film that's trusted, and borrows
// that if it can't be trusted itself.
part of detect

// What a tile passes on to those beside and below it.
data Lead {
  film: Pixel,        // The nearest trusted film.
  distance: Int = 0,  // How many tiles away that is.
  lamp: F64 = 1.0,    // How bright the lamp is here, compared with there.
  own: Pixel,         // This tile's candidate.
}

fn Lead.trusting(own: Pixel) -> Lead { Lead { film: own, own } }

// Returns the trusted film, as the lamp would show it here.
fn Lead.lit_film(self) -> Pixel {
  var lit = @film
  for edit sample in lit {
    sample = u16((F64(sample) * @lamp).round().to_int_clamped(0, 65535))
  }

  lit
}

fn infrared_share(pixel: Pixel, other: Pixel) -> F64 { F64(pixel[infrared]) / F64(other[infrared]) }

// Returns the lead of a tile, by way of one neighbor.
fn Settings.follow(self, neighbor: Lead, tile: Candidate) -> Lead {
  (own, film) = (tile.pixel, neighbor.lit_film())
  borrowed = Lead { ..neighbor, distance: neighbor.distance + 1, own }
  if @is_opaque(own) { return borrowed }

  // The lamp can change unseen behind damage or glaring light, so film may differ more beyond it.
  is_step = @is_beyond_fade(own, neighbor.own) or @is_beyond_fade(neighbor.own, own)
  is_beyond_gap = is_step and neighbor.distance > 0

  // A pale tile that's brighter than that is taken for bare light, which still shows the lamp.
  slack = if is_beyond_gap { @threshold } else { @fade() }
  if tile.may_be_bare and not is_as_bright(film, own, slack) {
    if is_step { return borrowed }
    return Lead { ..borrowed, lamp: neighbor.lamp * infrared_share(own, neighbor.own) }
  }

  is_explained = not @is_darker(own, film, @fade())
  if is_as_bright(own, film, @threshold) and (is_explained or is_beyond_gap or tile.is_usual) {
    return Lead.trusting(own)
  }

  is_past_damage = @grade(neighbor.own, own) == :dirty and @grade(own, film) != :dirty
  if not (is_explained or is_past_damage) { return borrowed }

  // Dyes explain this tile, but so would a stain, so it isn't trusted. It still shows the lamp
  // fading. It never makes the film brighter, since the dyes may be thinning out instead.
  change = if is_step {
    min(infrared_share(own, film) / @dye_allowance(own, film), 1.0)
  } else {
    infrared_share(own, neighbor.own)
  }

  Lead { ..borrowed, lamp: min(neighbor.lamp * change, 1.0) }
}

// Returns a tile's lead, or the one by way of its neighbor if that's from nearer film.
fn Settings.nearer(self, lead: Lead?, neighbor: Lead?, tile: Candidate) -> Lead? {
  followed = @follow(neighbor else return lead, tile)
  if lead is some(known) and known.distance <= followed.distance { lead } else { followed }
}

// Returns a lead for each tile of a strip, or none for each if no film has been trusted yet. `film`
// stands for the whole scan so far, and `above` has the leads of the strip above.
fn Settings.choose_leads(self, tiles: [Candidate], film: Pixel, above: [Lead?]) -> List<Lead?> {
  var leads = List.filled_by(tiles.size, i => {
    if tiles[i].is_usual and not tiles[i].may_be_bare { return some(Lead.trusting(tiles[i].pixel)) }
    @nearer(none, above.get(i) else none, tiles[i])
  })

  // With nothing else to go by, a pale tile is film if it's as bright as film is elsewhere.
  if leads.all(lead => lead is none) {
    leads = tiles.map(tile => {
      if tile.is_usual and not @is_beyond_fade(film, tile.pixel) {
        some(Lead.trusting(tile.pixel))
      } else {
        none
      }
    })
  }

  for i in 1..leads.size { leads[i] = @nearer(leads[i], leads[i - 1], tiles[i]) }
  for i in reverse 1..leads.size { leads[i - 1] = @nearer(leads[i - 1], leads[i], tiles[i - 1]) }

  leads
}
