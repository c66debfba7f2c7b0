// What the owner has said about her panel: the marks and the old label at each number.
//
// A pair of tied numbers is one breaker, which goes by its lower number.
import json { Json }
import ./house { Label }
import ./survey { Breaker }

pub type Mark = empty | tied | stays_on

pub table Refusal | message: Str {
  is_empty        | "An empty slot can't have another mark or a label."
  is_described    | "An empty slot can't have another mark or a label, so clear those first."
  none_below      | "There's no number below this one to tie it to."
  below_is_empty  | "The number below is an empty slot, so this can't be tied to it."
  below_is_tied   | "The number below is already tied."
  no_breaker_left | "That would leave the panel with no breaker."
  cuts_off        | "A higher number has a mark or a label. Clear it on the Panel screen first."
}

// A file is tested against these claims as it's read.
pub type Panel {
  pub readonly empty: Set<Breaker> = Set(),
  // The other half of each number that's tied.
  pub readonly partners: Map<Breaker, Breaker> = Map(),
  pub readonly staying_on: Set<Breaker> = Set(),
  pub readonly labels: Map<Breaker, Label> = Map(),
}
  // Odd numbers run down one side and even ones down the other, so the halves are two apart.
  claim every number, other in @partners {
    (other == number + 2 or other == number - 2) and @partners.get(other) == number
  }
  claim every number, other in @partners { @staying_on.has(number) == @staying_on.has(other) }
  claim every number in @empty {
    not @partners.has(number) and not @staying_on.has(number) and not @labels.has(number)
  }
  claim every _, label in @labels { not label.is_empty() }

pub Panel is Json

pub fn Panel.new() -> Panel { Panel {} }

pub fn Panel.has_mark(self, mark: Mark, number: Breaker) -> Bool {
  match mark {
    :empty => @empty.has(number)
    :tied => @partners.has(number)
    :stays_on => @staying_on.has(number)
  }
}

// Returns whether the number has any mark, or a label.
pub fn Panel.is_described(self, number: Breaker) -> Bool {
  @empty.has(number) or @partners.has(number) or @staying_on.has(number) or @labels.has(number)
}

// Returns the number that shares this one's handle, which is itself if it isn't tied.
pub fn Panel.other_half(self, number: Breaker) -> Breaker { @partners.get(number) else number }

// Returns whether a breaker goes by this number, which an empty slot or a higher half doesn't.
pub fn Panel.is_breaker(self, number: Breaker) -> Bool {
  claim result == (not @empty.has(number) and @partners.get(number) != number - 2)

  not @empty.has(number) and @other_half(number) >= number
}

pub fn Panel.can_switch(self, number: Breaker) -> Bool {
  not @empty.has(number) and not @staying_on.has(number)
}

// The setting switches off no empty slot and no breaker that stays on, and splits no pair.
pub spec fn Panel.allows(self, off: [Breaker]) -> Bool {
  every number in off {
    not @empty.has(number)
      and not @staying_on.has(number)
      and if @partners.get(number) is some(other) { off.has(other) }
  }
}

// Returns these breakers' numbers in order, with both halves of each pair.
pub fn Panel.numbers_of(self, breakers: [Breaker]) -> List<Breaker> {
  claim every number: Breaker {
    result.has(number) == (breakers.has(number) or breakers.has(@other_half(number)))
  }

  var numbers = List<Breaker>()
  for number in 1..100 {
    if breakers.has(number) or breakers.has(@other_half(number)) { numbers.push(number) }
  }

  numbers
}

// A panel of this size has every number that's described, and at least one breaker.
pub spec fn Panel.suits(self, size: Breaker) -> Bool {
  (every number in size + 1..100 { not @is_described(number) })
    and any number in 1..size + 1 { not @empty.has(number) }
}

pub proof fn other_half_is_on_panel(marks: Panel, size: Breaker, number: Breaker) {
  require marks.suits(size) and marks.partners.has(number)
  claim marks.other_half(number) <= size

  prove marks.is_described(marks.other_half(number))
}

pub fn Panel.check_size(self, size: Breaker) {
  claim succeeds == @suits(size)

  for number in size + 1..100 {
    if @is_described(number) { fail Refusal.cuts_off }
  }

  for number in 1..size + 1 {
    if not @empty.has(number) { return }
  }

  fail Refusal.no_breaker_left
}

// Sets the mark, or clears it if it's there.
pub fn Panel.toggle(edit self, mark: Mark, number: Breaker, size: Breaker) {
  proved require number <= size and @suits(size)

  claim @suits(size)
  claim succeeds == ((old self).has_mark(mark, number) or (old self).can_take(mark, number, size))
  claim if fails { identical(self, old self) }

  // **It's set or cleared on the whole breaker, and nowhere else.**
  claim if succeeds {
    every other: Breaker {
      (@has_mark(mark, other) != (old self).has_mark(mark, other))
        == (other == number
          or other == @other_half(number)
          or other == (old self).other_half(number))
    }
  }

  // Nothing else changes, except that a tie spreads "stays on" to the other half.
  claim identical(@labels, old @labels)
  claim mark is :empty or identical(@empty, old @empty)
  claim mark is :tied or identical(@partners, old @partners)
  claim mark is :stays_on or every other: Breaker {
    @staying_on.has(other)
      == ((old @staying_on).has(other) or (old @staying_on).has(@other_half(other)))
  }

  match mark {
    :empty => @toggle_empty(number, size)
    :tied => @toggle_tie(number, size)
    :stays_on => @toggle_staying_on(number)
  }
}

spec fn Panel.can_take(self, mark: Mark, number: Breaker, size: Breaker) -> Bool {
  not @empty.has(number) and match mark {
    :empty => not @is_described(number)
      and any other in 1..size + 1 { other != number and not @empty.has(other) }
    :tied => number + 2 <= size and not @empty.has(number + 2) and not @partners.has(number + 2)
    :stays_on => true
  }
}

fn Panel.toggle_empty(edit self, number: Breaker, size: Breaker) {
  if @empty.swap_remove(number) { return }
  if @is_described(number) { fail Refusal.is_described }
  for other in 1..size + 1 {
    if other != number and not @empty.has(other) {
      @empty.add(number)
      return
    }
  }

  fail Refusal.no_breaker_left
}

fn Panel.toggle_tie(edit self, number: Breaker, size: Breaker) {
  if @partners.swap_remove(number) is some(other) {
    @partners.swap_remove(other)
    return
  }

  below = number + 2
  if @empty.has(number) { fail Refusal.is_empty }
  if below > size { fail Refusal.none_below }
  if @empty.has(below) { fail Refusal.below_is_empty }
  if @partners.has(below) { fail Refusal.below_is_tied }

  @partners[number] = below
  @partners[below] = number
  if @staying_on.has(number) or @staying_on.has(below) {
    @staying_on.add(number)
    @staying_on.add(below)
  }
}

fn Panel.toggle_staying_on(edit self, number: Breaker) {
  if @empty.has(number) { fail Refusal.is_empty }
  other = @other_half(number)
  if @staying_on.swap_remove(number) {
    @staying_on.swap_remove(other)
  } else {
    @staying_on.add(number)
    @staying_on.add(other)
  }
}

// A blank label removes the one that's there.
pub fn Panel.set_label(edit self, number: Breaker, take label: Label) {
  claim fails == (old @empty).has(number)
  claim identical(@empty, old @empty)
    and identical(@partners, old @partners)
    and identical(@staying_on, old @staying_on)

  if @empty.has(number) { fail Refusal.is_empty }
  if label.is_empty() { @labels.swap_remove(number) } else { @labels[number] = label }
}
