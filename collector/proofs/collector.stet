// How the four phases' proofs join up.

part of collector

// The steps that the phases from sliding, sorting and correcting on may take, for records that end
// at `top`.
spec fn steps_to_slide(top: Int) -> Int { top / 4 + steps_to_sort(top) }

spec fn steps_to_sort(top: Int) -> Int { top / 2 + steps_to_correct(top) }

spec fn steps_to_correct(top: Int) -> Int { top / 2 + 1 }

// The bytes hold this model, whether or not a collection is under way.
pub spec fn Collector.holds(self, model: Model, top: Int, bytes: [u8]) -> Bool {
  opaque

  claim if result { top == model.graph.top() }

  top == model.graph.top() and match self {
    :idle => stored.holds(model, bytes)
    :marking(marker) => marker.holds(model, bytes)
    :sliding(slider) => slider.holds(model, bytes)
    :sorting(sorter) => sorter.holds(model, bytes)
    :correcting(corrector) => corrector.holds(model, bytes)
  }
}

// If there are no more writes, the collection will end within this many steps.
pub spec fn Collector.steps_left(self, top: Int) -> Int {
  match self {
    :idle => 0
    :marking(marker) => marker.steps_left() + steps_to_slide(top)
    :sliding(slider) => (top - slider.passed()) / 4 + steps_to_sort(top)
    :sorting(sorter) => sorter.steps_left() + steps_to_correct(top)
    :correcting(corrector) => corrector.steps_left(top)
  }
}

// The steps that new records could add, if they filled this much room.
pub spec fn Collector.steps_to_fill(self, room: Int) -> Int {
  match self {
    :idle => 0
    :marking(_) | :sliding(_) => 5 * (room / 4)
    :sorting(_) | :correcting(_) => 2 * (room / 4)
  }
}

// How many more times writes can give the marker more to sweep. terms.stet says what each costs.
pub spec fn Collector.setbacks_left(self) -> Int {
  if self is :marking(marker) { marker.setbacks_left() } else { 0 }
}

pub proof fn steps_are_limited(collector: Collector, model: Model, top: Int, bytes: [u8]) {
  require collector.holds(model, top, bytes)
  claim stored.fits(model.graph, bytes)
    and collector.passed() <= top
    and collector.setbacks_left() >= 0
  claim collector is :idle or 0 < collector.steps_left(top) <= 3 * bytes.size

  // The other phases' counts are plainly in range.
  if collector is :marking(marker) { marking.marker_has_steps(model, marker, bytes) }
  if collector is :correcting(corrector) { correcting.corrector_has_steps(model, corrector, bytes) }
}

pub spec fn Collector.is_sound(self, top: Int, bytes: [u8]) -> Bool {
  opaque
  any model: Model { @holds(model, top, bytes) }
}

// Since it was `earlier`, the collection has come this many steps closer to its end, and hasn't
// changed the free area.
pub spec fn Collector.follows(
  self,
  bytes: [u8],
  earlier: Collector,
  before: [u8],
  top: Int,
  taken: Int,
) -> Bool {
  opaque
  every model: Model {
    if earlier.holds(model, top, before) {
      @holds(model, top, bytes)
        and @steps_left(top) <= earlier.steps_left(top) - taken
        and @steps_to_fill(before.size - top) <= earlier.steps_to_fill(before.size - top)
        and @setbacks_left() <= earlier.setbacks_left()
        and stored.differ_within(before, bytes, 0, top)
    }
  }
}

pub proof fn stays_sound(
  later: Collector,
  bytes: [u8],
  earlier: Collector,
  before: [u8],
  top: Int,
  taken: Int,
) {
  require later.follows(bytes, earlier, before, top, taken)

  about later.follows(bytes, earlier, before, top, taken)
  claim if earlier.is_sound(top, before) { later.is_sound(top, bytes) }
}

// The bytes hold what a collection of this model leaves, which ends at `new_top`.
pub spec fn is_collected(model: Model, bytes: [u8], new_top: Int) -> Bool {
  stored.holds(model.collected(), bytes) and new_top == model.graph.collected().top()
}

spec fn Collector.can_step(self, bytes: [u8]) -> Bool {
  match self {
    :idle => true
    :marking(marker) => marker.can_step(bytes)
    :sliding(slider) => slider.can_step(bytes)
    :sorting(sorter) => sorter.can_step(bytes)
    :correcting(corrector) => if corrector.is_at_table() {
      corrector.slider.can_step(bytes)
    } else {
      corrector.can_step(bytes)
    }
  }
}

proof fn step_is_safe(collector: Collector, top: Int, bytes: [u8]) {
  claim if collector.is_sound(top, bytes) { collector.can_step(bytes) }

  prove every model: Model {
    if collector.holds(model, top, bytes) { collector.can_step(bytes) }
  } by {
    if collector is :marking(marker) { marking.marker_can_step(model, marker, bytes) }
    if collector is :sliding(slider) { sliding.next_record_is_whole(model, slider, 0, bytes) }
    if collector is :correcting(corrector) {
      if corrector.is_at_table() {
        correcting.corrector_can_slide(model, corrector, bytes)
      } else {
        correcting.corrector_steps_well(model, corrector, bytes, corrector, bytes)
      }
    }
  }
}

// Each phase can start from what the one before it leaves.
proof fn hands_over(collector: Collector, bytes: [u8]) {
  claim every model: Model {
    top = model.graph.top()
    match collector {
      :idle | :marking(_) => true
      :sliding(slider) => if marking.is_done(model, bytes) and slider.is_new() {
        slider.holds(model, bytes)
      }
      :sorting(sorter) => if sorter.slider.is_slid(model, 0, bytes)
          and sorter.slider.passed() == top
          and sorter.is_new() {
        sorter.holds(model, bytes) and sorter.steps_left() <= top / 2
      }
      :correcting(corrector) => if sorting.is_done(model, corrector.slider, bytes)
          and corrector.is_new() {
        corrector.holds(model, bytes) and corrector.steps_left(top) <= steps_to_correct(top)
      }
    }
  } by {
    // Sliding starts from the marks.
    if collector is :sliding(slider) and marking.is_done(model, bytes) and slider.is_new() {
      sliding.slider_starts_well(model, bytes, slider)
    }

    // Sorting starts from the whole table.
    if collector is :sorting(sorter)
        and sorter.slider.is_slid(model, 0, bytes)
        and sorter.slider.passed() == model.graph.top()
        and sorter.is_new() {
      sorting.sorter_starts_well(model, sorter, bytes)
    }

    // Correcting starts from the sorted one.
    if collector is :correcting(corrector)
        and sorting.is_done(model, corrector.slider, bytes)
        and corrector.is_new() {
      correcting.corrector_starts_well(model, corrector, bytes)
    }
  }
}

// The collection that was under way in `before` has left these bytes, with the same free area.
pub spec fn Collector.ends_with(self, bytes: [u8], new_top: Int, before: [u8], top: Int) -> Bool {
  opaque
  every model: Model {
    if @holds(model, top, before) {
      is_collected(model, bytes, new_top) and stored.differ_within(before, bytes, 0, top)
    }
  }
}

// A point in a call of `advance`.
spec data Snapshot { collector: Collector, bytes: List<u8>, steps_left: Int }

spec fn snapshot(collector: Collector, bytes: [u8], steps_left: Int) -> Snapshot {
  Snapshot { collector, bytes, steps_left }
}

spec fn Snapshot.leads_to(self, later: Snapshot, top: Int) -> Bool {
  later.steps_left <= @steps_left
    and later.collector.follows(
      later.bytes,
      @collector,
      @bytes,
      top,
      @steps_left - later.steps_left,
    )
}

proof fn keeps_following(first: Snapshot, middle: Snapshot, last: Snapshot, top: Int) {
  require first.leads_to(middle, top), middle.leads_to(last, top)
  claim first.leads_to(last, top)
}

proof fn ends_after(first: Snapshot, middle: Snapshot, top: Int, bytes: [u8], new_top: Int) {
  require first.leads_to(middle, top), middle.collector.ends_with(bytes, new_top, middle.bytes, top)
  claim first.collector.ends_with(bytes, new_top, first.bytes, top)
}
