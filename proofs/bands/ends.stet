// Each band runs from its least center to its greatest.

part of bands

pub spec fn Bands.least_in(self, band: Size) -> Int { @origin + @start_of(band) }

pub spec fn Bands.greatest_in(self, band: Size) -> Int { @origin + @end_of(band) }

pub proof fn ends_are_exact(bands: Bands, centers: [Position], band: Size) {
  require bands.has_borders_between(centers), bands.has_ends_of(centers), band < bands.count

  claim any center in centers {
    center == bands.least_in(band) and bands.index_of(center) == band
  }

  claim any center in centers {
    center == bands.greatest_in(band) and bands.index_of(center) == band
  }

  claim every center in centers {
    if bands.index_of(center) == band { bands.least_in(band) <= center <= bands.greatest_in(band) }
  }
}
