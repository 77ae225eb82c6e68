// Shorthand that has been read and measured, but not yet written out.
//
// A few characters can stand for billions of notes. A passage takes memory for its text and not for
// those notes, so a score's size can be known before any of them is made.
import big { Nat }
import ./fraction { Fraction, whole }
import ./phrase { Phrase, Sign }

// These work on a stack of items, so `(1 2)*3` is two signs, a join and a repeat.
pub type Instruction =
  | sign(Sign)   // Adds an item.
  | named(Text)  // Adds a phrase as one item.
  | join(Size)   // Makes one item of this many.
  | shift(Int)   // This and the rest change the latest item.
  | repeat(Nat)
  | speed(Fraction)
  | fit(Fraction)

// What an item comes to: its steps, rests, holds and bar checks, and how long they last.
pub data Extent { signs: Nat, beats: Fraction }

pub type Passage { instructions: List<Instruction>, items: List<Extent> }

pub fn Passage.new() -> Passage { Passage { instructions: [], items: [] } }

// Of the latest item, which is the whole passage once that has been joined.
pub fn Passage.extent(self) -> read Extent { @items[@items.size - 1] }

pub fn Passage.add(edit self, take instruction: Instruction, phrases: Map<Text, Passage>) {
  extent = match instruction {
    :sign(sign) => Extent {
      signs: whole(1),
      beats: Fraction.of_whole(if sign is :bar_check(_) { 0 } else { 1 }),
    }
    :named(name) => phrases[name].extent()
    :join(count) => total(@items.split_off(@items.size - count))
    :shift(_) => pop_item(edit @items)
    :repeat(times) => {
      Extent { signs, beats } = pop_item(edit @items)
      Extent {
        signs: signs.mul(times),
        beats: Fraction { ..beats, numerator: beats.numerator.mul(times) },
      }
    }
    :speed(speed) => {
      Extent { signs, beats } = pop_item(edit @items)
      Extent { signs, beats: beats.divided_by(speed) }
    }
    :fit(beats) => Extent { ..pop_item(edit @items), beats }
  }

  @items.push(extent)
  @instructions.push(instruction)
}

fn total(items: [Extent]) -> Extent {
  var signs = Nat.zero(), beats = Fraction.of_whole(0)
  for item in items {
    signs = signs.add(item.signs)
    beats = beats.plus(item.beats)
  }

  Extent { signs, beats }
}

// Makes every note, so it's only for a passage that's known to fit in memory.
pub fn Passage.written_out(self, phrases: Map<Text, Phrase>) -> Phrase {
  var items = List<Phrase>()
  for instruction in @instructions {
    item = match instruction {
      :sign(sign) => Phrase.single(sign)
      :named(name) => phrases[name]
      :join(count) => phrase.joined(items.split_off(items.size - count))
      :shift(octaves) => {
        var shifted = pop_item(edit items)
        shifted.shift_octaves(octaves)
        shifted
      }
      :repeat(times) => repeated(pop_item(edit items), times)
      :speed(speed) => pop_item(edit items).at_speed(speed)
      :fit(beats) => pop_item(edit items).fitted(beats) else panic("what's squeezed takes time")
    }

    items.push(item)
  }

  pop_item(edit items)
}

// No limit counts the repeats of an empty group, so there may be more than a Size can hold.
fn repeated(take item: Phrase, times: Nat) -> Phrase {
  if item.events.is_empty() { return item }
  item.repeated(fraction.to_size(times)) else panic("the passage fits in memory")
}

fn pop_item<T>(edit items: List<T>) -> T { items.pop() else panic("an item has been added") }
