test "each preset is recognized, until it's painted on" {
  for preset in Preset.all {
    var design = preset.design()
    expect preset_of(design) == preset
    design[grid.cell_count - 1] = :clay
    expect preset_of(design) is none
  }
}
