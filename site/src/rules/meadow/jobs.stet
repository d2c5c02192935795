// What the caretaker does to the grass. The game has already refused any job that can't be done.
part of meadow

pub fn Meadow.plant(edit self, variety: Variety, to: Plot) {
  proved require @has_room(to)
  claim @is_planted(old self, variety, to)

  @clumps[to] = Clump(variety.traits(), :inherited)
}

pub fn Meadow.plant_cutting(edit self, cutting: Cutting, to: Plot) {
  proved require @has_room(to)
  claim @has_gained(old self, cutting.clump, to)

  @clumps[to] = cutting.clump
}

pub fn Meadow.divide(edit self, from: Plot, to: Plot) {
  proved require @can_divide(from) and @has_room(to)
  claim @is_divided(old self, from, to)

  piece = @clumps[from].split(:division)
  @clumps[to] = piece
}

pub fn Meadow.move(edit self, from: Plot, to: Plot) {
  proved require @clumps.has(from) and @has_room(to)
  claim @is_moved(old self, from, to)

  lifted = @clumps[from].lifted()
  _ = @clumps.swap_remove(from)
  @clumps[to] = lifted
}

pub fn Meadow.cut(edit self, from: Plot) -> Clump {
  proved require @can_divide(from)
  claim @is_cut(old self, from, result)

  @clumps[from].split(:cutting)
}
