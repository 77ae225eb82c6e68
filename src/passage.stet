// Shorthand that has been read and measured, but whose notes haven't been made.
//
// A few characters can stand for billions of notes. A passage takes memory for its text and not for
// those notes, so a score's size can be known before any of them is made.
//
// It belongs to no scale or cycle until they're made, so one phrase can serve in any section.
import big { Nat }
import ./cycle { Cycle }
import ./form { Settings }
import ./fraction { Fraction, whole }
import ./phrase { Degree, Phrase, Sign }
import ./scale { Scale, Step }
import ./source { Place }

pub data PlacedStep { step: Step, place: Place }

// These work on a stack of items, so `(1 2)*3` is two steps, a join and a repeat.
pub type Instruction =
  | step(PlacedStep)  // Adds a note as an item.
  | sign(Sign)        // Adds any other sign.
  | named(Text)       // Adds a phrase as one item.
  | join(Size)        // Makes one item of this many.
  | shift(Int)        // This and the rest change the latest item.
  | repeat(Nat)
  | speed(Fraction)
  | fit(Fraction)
  | fit_bars(Fraction)

// What an item comes to: its steps, rests, holds and bar checks, and how long they last. That's
// these beats and, if some lengths were given in bars, these bars as well. Few items have any, so
// they're boxed to keep a long line small.
pub data Extent { signs: Nat, beats: Fraction, bars: Box<Fraction>? = none }

pub fn Extent.takes_time(self) -> Bool { @bars is not none or not @beats.numerator.is_zero() }

pub fn Extent.beats_in(self, cycle: Cycle) -> Fraction {
  if @bars is some(bars) { bars.times(cycle.beats).plus(@beats) } else { @beats }
}

pub type Passage {
  instructions: List<Instruction> = [],
  items: List<Extent> = [],

  // The bare steps that have yet to be checked against a scale, where each is first played.
  pub readonly unchecked_steps: List<PlacedStep> = [],
}

pub fn Passage.new() -> Passage { Passage {} }

// Of the latest item, which is the whole passage once that has been joined.
pub fn Passage.extent(self) -> read Extent { @items[@items.size - 1] }

pub fn Passage.add(edit self, take instruction: Instruction, phrases: Map<Text, Passage>) {
  if instruction is :join(1) { return }  // It would only copy the item.

  extent = match instruction {
    :step(_) => Extent { signs: whole(1), beats: Fraction.of_whole(1) }
    :sign(sign) => Extent {
      signs: whole(1),
      beats: Fraction.of_whole(if sign is :bar_check(_) { 0 } else { 1 }),
    }
    :named(name) => phrases[name].extent()
    :join(count) => total(@items.split_off(@items.size - count))
    :shift(_) => pop_item(edit @items)
    :repeat(times) => {
      Extent { signs, beats, bars } = pop_item(edit @items)
      Extent {
        signs: signs.mul(times),
        beats: beats.times(times),
        bars: bars.map(count => Box.of(count.times(times))),
      }
    }
    :speed(speed) => {
      Extent { signs, beats, bars } = pop_item(edit @items)
      Extent {
        signs,
        beats: beats.divided_by(speed),
        bars: bars.map(count => Box.of(count.divided_by(speed))),
      }
    }
    :fit(beats) => Extent { signs: pop_item(edit @items).signs, beats }
    :fit_bars(bars) => Extent {
      ..pop_item(edit @items),
      beats: Fraction.of_whole(0),
      bars: Box.of(bars),
    }
  }

  @items.push(extent)
  @instructions.push(instruction)
}

// For a phrase that was read with no scale. There are at most seven, so each use is quick to check.
pub fn Passage.list_unchecked_steps(edit self, phrases: Map<Text, Passage>) {
  for instruction in @instructions {
    if instruction is :step(placed) { keep_if_first_bare(edit @unchecked_steps, placed) }
    :named(name) = instruction else continue
    for placed in phrases[name].unchecked_steps {
      keep_if_first_bare(edit @unchecked_steps, placed)
    }
  }
}

fn keep_if_first_bare(edit steps: List<PlacedStep>, placed: PlacedStep) {
  if placed.step.accidental is none and not steps.any(kept => kept.step == placed.step) {
    steps.push(placed)
  }
}

fn total(items: [Extent]) -> Extent {
  var signs = Nat.zero(), beats = Fraction.of_whole(0), bars: Fraction? = none
  for item in items {
    signs = signs.add(item.signs)
    beats = beats.plus(item.beats)
    if item.bars is some(more) { bars = (bars.take() else Fraction.of_whole(0)).plus(more) }
  }

  Extent { signs, beats, bars: bars.map(count => Box.of(count)) }
}

// Adds the named phrases that `to_phrase` will need. It keeps its own stack, so that phrases can
// name others to any depth.
pub fn Passage.cache_named_phrases(
  self,
  named: Map<Text, Passage>,
  settings: Settings,
  edit cache: Map<Text, Phrase>,
) {
  var pending = @names_missing_from(cache)
  loop {
    name = pending.pop() else return
    if cache.has(name) { continue }

    missing = named[name].names_missing_from(cache)
    if missing.is_empty() {
      cache[name] = named[name].to_phrase(settings, cache)
    } else {
      pending.push(name)
      pending.append(missing)
    }
  }
}

fn Passage.names_missing_from(self, cache: Map<Text, Phrase>) -> List<Text> {
  var names = List<Text>()
  for instruction in @instructions {
    if instruction is :named(name) and not cache.has(name) { names.push(name) }
  }

  names
}

// Makes every note, so it's only for a passage that's known to fit in memory, and in the scale.
pub fn Passage.to_phrase(self, settings: Settings, cache: Map<Text, Phrase>) -> Phrase {
  var items = List<Phrase>()
  for instruction in @instructions {
    item = match instruction {
      :step(placed) => Phrase.single(:note(placed.degree_in(settings.scale)))
      :sign(sign) => Phrase.single(sign)
      :named(name) => cache[name]
      :join(count) => phrase.joined(items.split_off(items.size - count))
      :shift(octaves) => {
        var shifted = pop_item(edit items)
        shifted.shift_octaves(octaves)
        shifted
      }
      :repeat(times) => repeated(pop_item(edit items), times)
      :speed(speed) => pop_item(edit items).at_speed(speed)
      :fit(beats) => fitted(pop_item(edit items), beats)
      :fit_bars(bars) => fitted(pop_item(edit items), bars.times(settings.cycle.beats))
    }

    items.push(item)
  }

  pop_item(edit items)
}

fn PlacedStep.degree_in(self, scale: Scale) -> Degree {
  claim scale.above_home(@step) == result.above_home and result.place == @place

  above_home = scale.above_home(@step) else panic("the steps were checked as they were read")
  Degree { above_home, place: @place }
}

fn fitted(item: Phrase, beats: Fraction) -> Phrase {
  item.fitted(beats) else panic("what's squeezed takes time")
}

// No limit counts the repeats of an empty group, so there may be more than a Size can hold.
fn repeated(take item: Phrase, times: Nat) -> Phrase {
  if item.events.is_empty() { return item }
  item.repeated(fraction.to_size(times)) else panic("the passage fits in memory")
}

fn pop_item<T>(edit items: List<T>) -> T { items.pop() else panic("an item has been added") }
