// Why rounding the territories, and then the bands of each, gives a table that adds up.

part of whole_totals

spec fn has_bands_of(whole: WholeTerritory, territory: Territory) -> Bool {
  opaque

  bands = territory.by_band.map(length => length.ticks())
  are_close(whole.by_band, bands) and make_total(whole.by_band, bands, whole.length)
}

// Each territory so far has the figure that it was given, and its bands are rounded to make that.
spec fn are_rounded_to(wholes: [WholeTerritory], territories: [Territory], figures: [Int]) -> Bool {
  wholes.size <= territories.size < figures.size and every source, whole in wholes {
    whole.length == figures[source] and has_bands_of(whole, territories[source])
  }
}

proof fn bands_are_right(whole: WholeTerritory, territory: Territory) {
  spec bands = territory.by_band.map(length => length.ticks())

  require has_bands_of(whole, territory)
  require in_ticks(whole.length - 1) < territory.length.ticks() < in_ticks(whole.length + 1)

  claim are_close(whole.by_band, bands)
  claim if territory.by_band.sum(length => length.ticks()) == territory.length.ticks() {
    whole.by_band.sum() == whole.length
  }
}

proof fn parts_make_report(
  whole: WholeTotals,
  territories: [Territory],
  unserved: Length,
  figures: [Int],
  lengths: [Int],
  sum: Int,
) {
  require lengths == territories.map(territory => territory.length.ticks()) + [unserved.ticks()]
  require whole.territories.size == territories.size, figures.last() == whole.unserved_length
  require are_close(figures, lengths)
  require figures.sum() == sum, in_ticks(sum - 1) < lengths.sum() < in_ticks(sum + 1)
  require are_rounded_to(whole.territories, territories, figures)
  claim are_figures_for(whole, territories, unserved)
  claim every total: Int {
    if lengths_add_up(territories, unserved, total) { figures_add_up(whole, total) }
  }

  prove figures == whole.territories.map(territory => territory.length) + [whole.unserved_length]
  prove every source, territory in territories {
    rounded = whole.territories[source]
    bands = territory.by_band.map(length => length.ticks())
    are_close(rounded.by_band, bands)
      and if territory.by_band.sum(length => length.ticks()) == territory.length.ticks() {
        rounded.by_band.sum() == rounded.length
      }
  } by {
    prove figures[source] == whole.territories[source].length
      and lengths[source] == territory.length.ticks()
    bands_are_right(whole.territories[source], territory)
  }
}
