// Whether a pair has the room and the signal that each case needs.
part of hops

pub fn Hop.passes(self, pair: Pair) -> Bool {
  // Nothing but a lack of room or of signal fails a pair.
  claim result == every case in @link.cases {
    @margin(pair, case) >= case.min_margin_db
      and every obstacle in @obstacles { obstacle.spare(pair.beam, case) >= 0 }
  }

  // No number that the files allow can overflow.
  claim never panics

  @link.cases.all(case => @is_clear(pair, case) and @has_signal(pair, case))
}

pub fn Hop.is_clear(self, pair: Pair, case: Case) -> Bool {
  @obstacles.all(obstacle => obstacle.spare(pair.beam, case) >= 0)
}

pub fn Hop.has_signal(self, pair: Pair, case: Case) -> Bool {
  @margin(pair, case) >= case.min_margin_db
}

pub fn Hop.is_in_sight(self, pair: Pair, case: Case) -> Bool {
  // A beam that's clear is never shown as blocked, in place of its margin.
  claim if @is_clear(pair, case) { result }

  @obstacles.all(obstacle => obstacle.clearance(pair.beam, case.k_factor) >= 0)
}

// How far the received signal is above the radio's threshold.
pub fn Hop.margin(self, pair: Pair, case: Case) -> Decibels {
  // Each gain and loss counts once.
  claim result
    == @link.radio.transmit_dbm
      - @link.radio.threshold_dbm
      + @link.tower_a.dish_gain_dbi
      - tower_loss(@link.tower_a, pair.a)
      + @link.tower_b.dish_gain_dbi
      - tower_loss(@link.tower_b, pair.b)
      - pair.span.free_space_loss
      - pair.span.air_loss(case)
      - @worst_diffraction(pair, case)

  // It never promises more signal than gets past any one obstacle.
  claim every obstacle in @obstacles {
    (result.units + diffraction_loss(obstacle, pair.beam, case.k_factor).units) * 10.power(10)
      <= exact_open_margin(@link, pair, case)
  }

  claim never panics

  @open_margin(pair, case) - @worst_diffraction(pair, case)
}

// The margin with nothing in the way.
pub fn Hop.open_margin(self, pair: Pair, case: Case) -> Decibels {
  gain = @link.tower_a.dish_gain_dbi + @link.tower_b.dish_gain_dbi
  on_towers = tower_loss(@link.tower_a, pair.a) + tower_loss(@link.tower_b, pair.b)
  on_path = pair.span.free_space_loss + pair.span.air_loss(case)
  @link.radio.transmit_dbm + gain - on_towers - on_path - @link.radio.threshold_dbm
}

// The same, in units of 1e-12 dB so that no product has to be rounded.
spec fn exact_open_margin(link: Link, pair: Pair, case: Case) -> Int {
  radio = link.radio.transmit_dbm.units - link.radio.threshold_dbm.units
  dishes = link.tower_a.dish_gain_dbi.units + link.tower_b.dish_gain_dbi.units
  fixed = link.tower_a.fixed_loss_db.units + link.tower_b.fixed_loss_db.units
  feeders = pair.a.units * link.tower_a.feeder_db_per_m.units
    + pair.b.units * link.tower_b.feeder_db_per_m.units
  air = pair.span.length.units * case.air_db_per_km.units
  (radio + dishes - fixed - pair.span.free_space_loss.units) * 10.power(10) - feeders * 1000 - air
}

fn Hop.worst_diffraction(self, pair: Pair, case: Case) -> Diffraction {
  claim every obstacle in @obstacles {
    diffraction_loss(obstacle, pair.beam, case.k_factor) <= result
  }

  claim any obstacle in @obstacles {
    diffraction_loss(obstacle, pair.beam, case.k_factor) == result
  }

  var worst: Diffraction = 0
  for obstacle in @obstacles {
    worst = max(worst, diffraction_loss(obstacle, pair.beam, case.k_factor))
  }

  worst
}

// Whether the pair would fail even if this were the only obstacle.
pub fn Hop.fails_at(self, pair: Pair, obstacle: Obstacle) -> Bool {
  claim if result and @obstacles.has(obstacle) { not @passes(pair) }

  @link.cases.any(case => @fails_in(case, pair, obstacle))
}

pub fn Hop.fails_in(self, case: Case, pair: Pair, obstacle: Obstacle) -> Bool {
  margin = @open_margin(pair, case) - diffraction_loss(obstacle, pair.beam, case.k_factor)
  obstacle.spare(pair.beam, case) < 0 or margin < case.min_margin_db
}
