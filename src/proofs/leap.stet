// What it means for a leap to be true, and why one that was made once can be made again.
part of leap

// How ids and tiles are to be read, and the rule that's followed.
pub spec data Setting { trees: Tree, layout: Layout, rule: Rule }

pub spec fn Square.is_settled(self, setting: Setting) -> Bool {
  every id in @parts { setting.trees.is_settled(@level, id) }
}

// Whether the true ant is on just such a square, at that time and place.
pub spec fn Square.is_met(self, setting: Setting, view: View) -> Bool {
  view.time >= 0 and place_of(@ant) == view.ant(setting.rule) and every offset: Cell {
    if offsets_in_square(setting.layout, @level).has(offset) {
      color_in_square(setting.trees, setting.layout, @level, @parts, offset)
        == view.color(setting.rule, offset)
    }
  }
}

// Whether the true ant makes this leap, from that time and place.
pub spec fn Leap.follows(self, setting: Setting, view: View) -> Bool {
  area = offsets_in_square(setting.layout, @before.level).moved(view.corner)
  @after.is_met(setting, view.later(@steps))
    and stays_within(setting.rule, view.time, view.time + @steps, area)
}

// Whether the true ant makes this leap whenever it meets the square.
pub spec fn Leap.is_true(self, setting: Setting) -> Bool {
  opaque
  @has_settled_parts(setting) and every view: View {
    if @before.is_met(setting, view) { @follows(setting, view) }
  }
}

pub spec fn Leap.has_settled_parts(self, setting: Setting) -> Bool {
  @before.level == @after.level and @before.is_settled(setting) and @after.is_settled(setting)
}

pub spec fn are_true(leaps: [Leap], setting: Setting) -> Bool {
  every leap in leaps { leap.is_true(setting) }
}

pub proof fn leap_seen_once_is_true(leap: Leap, setting: Setting, seen: View) {
  require leap.has_settled_parts(setting),
    leap.before.is_met(setting, seen),
    leap.follows(setting, seen)
  claim leap.is_true(setting)

  area = offsets_in_square(setting.layout, leap.before.level)
  prove every view: View {
    if leap.before.is_met(setting, view) { leap.follows(setting, view) }
  } by {
    if leap.before.is_met(setting, view) {
      history.walk_is_repeated(setting.rule, area, seen, view, leap.steps)
    }
  }
}

pub proof fn square_stays(square: Square, earlier: Setting, trees: Tree) {
  spec setting = Setting { ..earlier, trees }

  require square.is_settled(earlier), trees.keeps_shared(earlier.trees)

  claim square.is_settled(setting)
  claim every view: View { square.is_met(setting, view) == square.is_met(earlier, view) }

  grid.settled_square_stays(earlier.trees, trees, earlier.layout, square.level, square.parts)
}

// Only a sweep can make a leap false.
pub proof fn leaps_stay_true(leaps: [Leap], earlier: Setting, trees: Tree) {
  spec setting = Setting { ..earlier, trees }

  require are_true(leaps, earlier), trees.keeps_shared(earlier.trees)

  claim are_true(leaps, setting)

  prove every leap in leaps { leap.is_true(setting) } by {
    square_stays(leap.before, earlier, trees)
    square_stays(leap.after, earlier, trees)
  }
}
