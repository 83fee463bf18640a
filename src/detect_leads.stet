// Stage 2: decides which tiles' candidates to trust, and what the other tiles borrow.
//
// A tile that's much darker than the film elsewhere may be damaged, or just badly lit. A pale one
// may be film or bare light. So each is compared with the nearest film that's trusted, and borrows
// that if it can't be trusted itself.
part of detect

// What a tile passes on to those beside and below it.
data Lead {
  film: Pixel,        // The nearest trusted film.
  distance: Int = 0,  // How many tiles away that is.
  lamp: F64 = 1.0,    // How bright the lamp is here, compared with there.
  own: Pixel,         // This tile's candidate.
}

fn Lead.trusting(own: Pixel) -> Lead { Lead { film: own, own } }

// Returns the trusted film, as the lamp would show it here.
fn Lead.lit_film(self) -> Pixel {
  var lit = @film
  for edit sample in lit {
    sample = u16((F64(sample) * @lamp).round().to_int_clamped(0, 65535))
  }

  lit
}

fn infrared_share(pixel: Pixel, other: Pixel) -> F64 { F64(pixel[infrared]) / F64(other[infrared]) }

// Whether the infrared changes between two tiles by more than the lamp explains.
fn Settings.is_jump(self, tile: Candidate, neighbor: Lead) -> Bool {
  @is_beyond_fade(tile.pixel, neighbor.own) or @is_beyond_fade(neighbor.own, tile.pixel)
}

// The lamp can change unseen behind damage or glaring light, so film may differ more beyond it.
fn Settings.is_beyond_gap(self, tile: Candidate, neighbor: Lead) -> Bool {
  neighbor.distance > 0 and @is_jump(tile, neighbor)
}

// Whether the tile is pale, and brighter than film could be.
fn Settings.is_bare_light(self, tile: Candidate, neighbor: Lead, film: Pixel) -> Bool {
  tile.may_be_bare
    and if @is_beyond_gap(tile, neighbor) {
      not @is_within_threshold(film, tile.pixel)
    } else {
      @is_beyond_fade(film, tile.pixel)
    }
}

// Whether the lamp and the tile's dyes could explain all the infrared that it lacks.
fn Settings.is_explained(self, tile: Candidate, film: Pixel) -> Bool {
  not @is_darker(tile.pixel, film, @fade())
}

fn Settings.is_trusted(self, tile: Candidate, neighbor: Lead, film: Pixel) -> Bool {
  @is_within_threshold(tile.pixel, film)
    and (tile.is_usual or @is_beyond_gap(tile, neighbor) or @is_explained(tile, film))
}

// Whether the neighbor is dirt compared with this tile, and this one isn't compared with the film.
fn Settings.is_past_damage(self, tile: Candidate, neighbor: Lead, film: Pixel) -> Bool {
  @grade(neighbor.own, tile.pixel) == :dirty and @grade(tile.pixel, film) != :dirty
}

// What a tile is taken for. Dyes explain dense film, but so would a stain, so it isn't trusted.
type Verdict = trusted_film | dense_film | bare_light | damage

// `film` is the neighbor's lit film.
fn Settings.verdict(self, tile: Candidate, neighbor: Lead, film: Pixel) -> Verdict {
  if @is_opaque(tile.pixel) { return :damage }
  if @is_bare_light(tile, neighbor, film) { return :bare_light }
  if @is_trusted(tile, neighbor, film) { return :trusted_film }
  could_be_dye = @is_explained(tile, film) or @is_past_damage(tile, neighbor, film)
  if could_be_dye { :dense_film } else { :damage }
}

// Returns the factor by which the lamp changes from the neighbor to a tile of dense film.
fn Settings.change_in_dense_film(self, tile: Candidate, neighbor: Lead, film: Pixel) -> F64 {
  if not @is_jump(tile, neighbor) { return infrared_share(tile.pixel, neighbor.own) }
  min(infrared_share(tile.pixel, film) / @dye_allowance(tile.pixel, film), 1.0)
}

// Returns the factor by which the lamp changes from the neighbor to a tile of bare light.
fn Settings.change_in_bare_light(self, tile: Candidate, neighbor: Lead) -> F64 {
  if @is_jump(tile, neighbor) { 1.0 } else { infrared_share(tile.pixel, neighbor.own) }
}

// Returns the lead of a tile, by way of one neighbor. A tile that isn't trusted borrows the
// neighbor's film, but it may still show how the lamp changes.
fn Settings.follow(self, neighbor: Lead, tile: Candidate) -> Lead {
  film = neighbor.lit_film()
  lamp = match @verdict(tile, neighbor, film) {
    :trusted_film => return Lead.trusting(tile.pixel)
    // This never makes the film brighter, since the dyes may be thinning out instead.
    :dense_film => min(neighbor.lamp * @change_in_dense_film(tile, neighbor, film), 1.0)
    :bare_light => neighbor.lamp * @change_in_bare_light(tile, neighbor)
    :damage => neighbor.lamp
  }

  Lead { film: neighbor.film, distance: neighbor.distance + 1, lamp, own: tile.pixel }
}

// Returns a tile's lead, or the one by way of its neighbor if that's from nearer film.
fn Settings.nearer(self, lead: Lead?, neighbor: Lead?, tile: Candidate) -> Lead? {
  followed = @follow(neighbor else return lead, tile)
  if lead is some(known) and known.distance <= followed.distance { lead } else { followed }
}

// Returns a lead for each tile of a strip, or none for each if no film has been trusted yet.
// `usual` stands for the whole scan so far, and `above` has the leads of the strip above.
fn Settings.choose_leads(self, tiles: [Candidate], usual: Pixel, above: [Lead?]) -> List<Lead?> {
  var leads = List.filled_by(tiles.size, i => {
    if tiles[i].is_usual and not tiles[i].may_be_bare { return some(Lead.trusting(tiles[i].pixel)) }
    @nearer(none, above.get(i) else none, tiles[i])
  })

  // With nothing else to go by, a pale tile is film if it's as bright as film is elsewhere.
  if leads.all(lead => lead is none) {
    leads = tiles.map(tile => {
      if tile.is_usual and not @is_beyond_fade(usual, tile.pixel) {
        some(Lead.trusting(tile.pixel))
      } else {
        none
      }
    })
  }

  for i in 1..leads.size { leads[i] = @nearer(leads[i], leads[i - 1], tiles[i]) }
  for i in reverse 1..leads.size { leads[i - 1] = @nearer(leads[i - 1], leads[i], tiles[i - 1]) }

  leads
}
